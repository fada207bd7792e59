// The endpoints for walkers and their accounts.
import error
import json { Json }
import server/http { Request, Response, SignedIn, Staff }
import server/verbs { Verbs }
import /src/access { Viewer }
import /src/flyers { Ledger }
import /src/state { State, Walker, database }
import /src/stock
import /src/team
import ./paging { Listing, Paging, listing }

pub fn add_routes(edit router: http.Router<Text>) {
  router.read("GET /me", show_own)
  router.read("GET /walkers", list)
  router.read("GET /walkers/:id", show)
  router.write("POST /walkers", hire)
  router.write("POST /walkers/:id/dismiss", dismiss)
  router.write("POST /walkers/:id/returns", take_back)
  router.write("POST /walkers/:id/losses", record_loss)
  router.write("POST /walkers/:id/finds", record_find)
  router.write("POST /walkers/:id/payments", record_payment)
}

pub data PayView is Json { earned: Int, paid: Int, owed: Int }
pub data WalkerView is Json { id: Text, name: Text, is_hired: Bool, flyers: Ledger, cents: PayView }

pub fn view(id: Str, walker: Walker) -> WalkerView {
  cents = PayView {
    earned: walker.wages.earned,
    paid: walker.wages.paid,
    owed: walker.wages.owed(),
  }

  WalkerView { id, name: walker.name, is_hired: walker.is_hired, flyers: walker.flyers, cents }
}

fn list(_: Staff<Text>, request: Request, paging: Paging) -> Listing<WalkerView> {
  database.read(request, state => {
    listing(state.walkers.all().page(paging.from, paging.limit, (id, walker) => view(id, walker)))
  })
}

fn show(caller: SignedIn<Text>, request: Request, id: Str) -> WalkerView {
  database.read(request, state => account_for(state, access.viewer_for(caller), id))
}

pub fn account_for(state: State, viewer: Viewer, id: Str) -> WalkerView {
  view(id, access.walker(state, viewer, id))
}

fn show_own(caller: SignedIn<Text>, request: Request) -> WalkerView {
  show(caller, request, caller.id)
}

data Hiring is Json { name: Text }

fn hire(owner: Staff<Text>, request: Request, hiring: Hiring) -> Response {
  database.write(request, owner, (state, tx) => {
    member = tx.members.any_by_name(hiring.name)
      else fail error.bad_request("nobody has joined by that name", code: "no_such_member")
    http.json_of(200, view(member.id, team.hire(edit state, member.id, member.name)))
  })
}

fn dismiss(owner: Staff<Text>, request: Request, id: Str) -> Response {
  database.write(
    request,
    owner,
    (state, _) => http.json_of(200, view(id, team.dismiss(edit state, id))),
  )
}

type FlyerCount = Int where 1 <= it <= 1_000_000
data FlyersForm is Json { flyers: FlyerCount }

// The owner records this, since it's she who sees the flyers come back.
fn take_back(owner: Staff<Text>, request: Request, id: Str, form: FlyersForm) -> Response {
  database.write(request, owner, (state, _) => {
    http.json_of(200, view(id, stock.take_back(edit state, id, form.flyers)))
  })
}

fn record_loss(caller: SignedIn<Text>, request: Request, id: Str, form: FlyersForm) -> Response {
  database.write(request, caller, (state, tx) => {
    _ = access.walker(state, access.writer_for(tx), id)
    http.json_of(200, view(id, stock.record_loss(edit state, id, form.flyers)))
  })
}

fn record_find(caller: SignedIn<Text>, request: Request, id: Str, form: FlyersForm) -> Response {
  database.write(request, caller, (state, tx) => {
    _ = access.walker(state, access.writer_for(tx), id)
    http.json_of(200, view(id, stock.record_find(edit state, id, form.flyers)))
  })
}

type Payment = Size where it >= 1
data PaymentForm is Json { cents: Payment }

fn record_payment(owner: Staff<Text>, request: Request, id: Str, form: PaymentForm) -> Response {
  database.write(request, owner, (state, _) => {
    http.json_of(200, view(id, team.record_payment(edit state, id, form.cents)))
  })
}
