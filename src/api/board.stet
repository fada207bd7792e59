// The endpoints for the board as a whole.
import error
import json { Json }
import server/http { Request, Response, SignedIn, Staff }
import server/verbs { Verbs }
import /src/access { Viewer }
import /src/loops { SecondsPerKm, SecondsPerMailbox }
import /src/pay { CentsPerFlyer, Terms }
import /src/progress { Progress }
import /src/state { State, database }
import /src/stock

pub fn add_routes(edit router: http.Router<Text>) {
  router.read("GET /board", show_progress)
  router.write("POST /stock", add_stock)
  router.read("GET /terms", show_terms)
  router.write("PUT /terms", set_terms)
}

fn show_progress(_: Staff<Text>, request: Request) -> Progress {
  database.read(request, state => progress.summarize(state))
}

type StockChange = Int where -1_000_000 <= it <= 1_000_000
data StockForm is Json { flyers: StockChange }
data StockView is Json { received: Int, on_hand: Int }

fn add_stock(owner: Staff<Text>, request: Request, form: StockForm) -> Response {
  database.write(request, owner, (state, _) => {
    stock.receive(edit state, form.flyers)
    http.json_of(200, StockView { received: state.stock.received, on_hand: state.stock.on_hand })
  })
}

fn show_terms(caller: SignedIn<Text>, request: Request) -> Terms {
  database.read(request, state => terms_for(state, access.viewer_for(caller)))
}

pub fn terms_for(state: State, viewer: Viewer) -> Terms {
  access.check_on_team(state, viewer)
  error.found(state.terms)
}

data TermsForm {
  cents_per_flyer: CentsPerFlyer,
  seconds_per_km: SecondsPerKm?,
  seconds_per_mailbox: SecondsPerMailbox?,
}

TermsForm is Json { null_is_none = false }

fn set_terms(owner: Staff<Text>, request: Request, form: TermsForm) -> Response {
  TermsForm { cents_per_flyer, seconds_per_km, seconds_per_mailbox } = form
  database.write(request, owner, (state, _) => {
    current = state.terms else Terms { cents_per_flyer }
    terms = Terms {
      cents_per_flyer,
      seconds_per_km: seconds_per_km else current.seconds_per_km,
      seconds_per_mailbox: seconds_per_mailbox else current.seconds_per_mailbox,
    }

    state.terms = terms
    http.json_of(200, terms)
  })
}
