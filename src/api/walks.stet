// The endpoints for walkers' routes.
import json { Json }
import server/http { Created, Reply, Request, Response, SignedIn }
import server/jobs
import server/verbs { Verbs }
import /src/access { Viewer }
import /src/dispatch
import /src/loops { BagSize, Minutes, Step }
import /src/reports { ReportForm }
import /src/routes { Report, Route, Status }
import /src/state { State, database }
import /src/streets { Hand, MailboxNumber, MapId }
import ./paging { Listing, Paging, listing }

pub fn add_routes(edit router: http.Router<Text>) {
  router.read("GET /routes", list)
  router.read("GET /routes/:id", show)
  router.write("POST /routes/:id/reports", add_report)
  router.write("POST /routes/:id/end", end)
  router.background(() => {
    jobs.when_due(database, state => state.routes.times(it => it.expires), dispatch.expire_route)
  })

  // Planning the longest route on the largest map can take longer than the usual limit.
  router.with(http.Options { cpu: 2s }, group => group.write("POST /routes", ask))
}

// A step of empty walking has only the first five fields.
pub data StepView is Json {
  block: Text,
  street: Text,
  from: Text,
  to: Text,
  metres: Int,
  side: Hand?,
  on_your: Hand?,
  mailboxes: List<MailboxNumber>?,
  report: Report?,
}

pub data RouteView is Json {
  id: Text,
  walker: Text,
  mailing: Int,
  status: Status,
  corner: Text,
  issued_at: Moment,
  expires_at: Moment,
  minutes: Int,
  metres: Int,
  empty_metres: Int,
  flyers: Int,
  delivered: Int,
  cents_per_flyer: Int,
  steps: List<StepView>? = none,  // Lists and the replies to reports leave these out.
}

fn summary(id: Str, route: Route) -> RouteView {
  Route { walker, mailing, walk, cents_per_flyer, issued_at, status, delivered, .. } = route
  RouteView {
    id,
    walker,
    mailing,
    status,
    corner: walk.outing.start,
    issued_at,
    expires_at: route.expires_at(),
    minutes: walk.minutes(),
    metres: walk.metres(),
    empty_metres: walk.empty_metres(),
    flyers: walk.flyers(),
    delivered,
    cents_per_flyer,
  }
}

fn view(id: Str, route: Route) -> RouteView {
  // The walker is shown the very steps that were checked.
  claim result.steps is some(shown)
    and shown.size == route.walk.steps.size
    and every i, step in route.walk.steps { shows(shown[i], step) }

  steps = List.filled_by(route.walk.steps.size, index => step_view(route, index))
  RouteView { ..summary(id, route), steps }
}

spec fn shows(shown: StepView, step: Step) -> Bool {
  shown.block == step.block
    and shown.street == step.street
    and shown.from == step.from
    and shown.to == step.to
    and shown.metres == step.metres
    and shown.side == step.drop?.side
    and shown.on_your == step.drop?.on_your
    and shown.mailboxes == step.drop?.mailboxes
}

fn step_view(route: Route, index: Size) -> StepView {
  Step { block, street, from, to, metres, drop } = route.walk.steps[index]
  StepView {
    block,
    street,
    from,
    to,
    metres,
    side: drop?.side,
    on_your: drop?.on_your,
    mailboxes: drop?.mailboxes,
    report: route.reports.get(index),
  }
}

data Filter is http.Query { status: Status?, mailing: Int? }

// The newest come first.
fn list(
  caller: SignedIn<Text>,
  request: Request,
  paging: Paging,
  filter: Filter,
) -> Listing<RouteView> {
  database.read(request, state => routes_for(state, access.viewer_for(caller), paging, filter))
}

fn routes_for(state: State, viewer: Viewer, paging: Paging, filter: Filter) -> Listing<RouteView> {
  claim before summary(_, route) { viewer.is_owner or route.walker == viewer.id }

  listing(state.routes.all().reversed().page(paging.from, paging.limit, (id, route) => {
    is_wanted = (filter.status is none or filter.status == route.status)
      and (filter.mailing is none or filter.mailing == route.mailing)
    if is_wanted and viewer.may_see(route) { summary(id, route) } else { none }
  }))
}

fn show(caller: SignedIn<Text>, request: Request, id: Str) -> RouteView {
  database.read(request, state => route_for(state, access.viewer_for(caller), id))
}

pub fn route_for(state: State, viewer: Viewer, id: Str) -> RouteView {
  view(id, access.route(state, viewer, id))
}

data Asking is Json { corner: MapId, minutes: Minutes, bag: BagSize }

fn ask(caller: SignedIn<Text>, request: Request, asking: Asking) -> Response {
  claim before dispatch.issue_route(_, _, start, minutes, bag) {
    start == asking.corner and minutes == asking.minutes and bag == asking.bag
  }

  database.write(request, caller, (state, tx) => {
    (id, route) =
      dispatch.issue_route(edit state, edit tx, asking.corner, asking.minutes, asking.bag)
    Created(view(id, route)).respond()
  })
}

// The owner may report for a walker, as when their phone has died. The reply has no steps, since
// the store may keep one reply for each side of the route.
fn add_report(caller: SignedIn<Text>, request: Request, id: Str, form: ReportForm) -> Response {
  claim before reports.record(_, _, route_id, recorded) { route_id == id and recorded == form }

  database.write(request, caller, (state, tx) => {
    writer = access.writer_for(tx)
    _ = access.route(state, writer, id)
    access.check_on_team(state, writer)
    http.json_of(200, summary(id, reports.record(edit state, tx, id, form)))
  })
}

fn end(caller: SignedIn<Text>, request: Request, id: Str) -> Response {
  database.write(request, caller, (state, tx) => {
    _ = access.route(state, access.writer_for(tx), id)
    http.json_of(200, view(id, dispatch.end_route(edit state, id)))
  })
}
