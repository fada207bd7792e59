// The endpoints for mailings, which are all the owner's.
import error
import json
import server/http { Created, Reply, Request, Response, Staff }
import server/verbs { Verbs }
import /src/progress { MailingProgress }
import /src/rollover { NextMailing }
import /src/state { database }
import ./paging { Listing, Paging }

pub fn add_routes(edit router: http.Router<Text>) {
  router.read("GET /mailings", list)
  router.read("GET /mailings/:number", show)

  // On the largest map, a list of blocks is over the usual limit on a body, and closing a mailing
  // can take longer than the usual limit on time.
  limits = http.Options { max_body: 2 << 20, cpu: 10s }
  router.with(limits, group => {
    group.with_errors(name_walker, inner => inner.write("POST /mailings", start_next))
  })
}

// The newest come first. Their numbers have no gaps, so a cursor is just a number. As in the other
// lists, anything that isn't a cursor gets the first page.
fn list(_: Staff<Text>, request: Request, paging: Paging) -> Listing<MailingProgress> {
  database.read(request, state => {
    var number = state.mailing.number, items = List<MailingProgress>()
    if paging.from.to_int() is some(from) and 1 <= from <= number { number = from }
    while number >= 1 and items.size < paging.limit {
      items.push(progress.of_mailing(state, number) else panic("a mailing is never removed"))
      number -= 1
    }

    Listing { items, next: if number >= 1 { "{number}" } else { none } }
  })
}

fn show(_: Staff<Text>, request: Request, number: Int) -> MailingProgress {
  database.read(request, state => error.found(progress.of_mailing(state, number)))
}

fn start_next(owner: Staff<Text>, request: Request, next: NextMailing) -> Response {
  database.write(request, owner, (state, tx) => {
    rollover.start(edit state, next, tx.now)
    Created(progress.of_current_mailing(state)).respond()
  })
}

// A refusal's own message is logged, so a walker's name is put in only here.
fn name_walker(_: Request, refusal: error.Error) -> Response {
  (sentence, [("walker", name)]) = refusal.sentence() else fail refusal
  message = sentence.replace(`{walker}`, name)
  http.json(
    refusal.status,
    json.object().put("error", refusal.code).put("message", message).finish(),
  )
}
