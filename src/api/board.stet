// The endpoints for the board as a whole.
import error
import json { Json }
import server/http { Request, Response, SignedIn, Staff }
import server/verbs { Verbs }
import /src/access { Viewer }
import /src/pay { Terms }
import /src/progress { Progress }
import /src/state { State, database }
import /src/stock

pub fn add_routes(edit router: http.Router<Text>) {
  router.read("GET /board", show_progress)
  router.write("POST /stock", add_stock)
  router.read("GET /terms", show_terms)

  // allow(mass-assignment): every one of the terms is the owner's to set
  router.write("PUT /terms", set_terms)
}

fn show_progress(_: Staff<Text>, request: Request) -> Progress {
  database.read(request, state => progress.summarize(state))
}

type StockChange = Int where -1_000_000 <= it <= 1_000_000
data StockForm is Json { flyers: StockChange }
data StockView is Json { received: Int, on_hand: Int }

fn add_stock(owner: Staff<Text>, request: Request, form: StockForm) -> Response {
  database.write(request, owner, (state, _) => {
    stock.receive(edit state, form.flyers)
    http.json_of(200, StockView { received: state.stock.received, on_hand: state.stock.on_hand })
  })
}

fn show_terms(caller: SignedIn<Text>, request: Request) -> Terms {
  database.read(request, state => terms_for(state, access.viewer_for(caller)))
}

pub fn terms_for(state: State, viewer: Viewer) -> Terms {
  access.check_on_team(state, viewer)
  error.found(state.terms)
}

fn set_terms(owner: Staff<Text>, request: Request, terms: Terms) -> Response {
  database.write(request, owner, (state, _) => {
    state.terms = terms
    http.json_of(200, terms)
  })
}
