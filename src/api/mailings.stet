// The endpoints for mailings, which are all the owner's.
import error
import server/http { Request, Staff }
import server/verbs { Verbs }
import /src/progress { MailingProgress }
import /src/state { database }
import ./paging { Listing, Paging }

pub fn add_routes(edit router: http.Router<Text>) {
  router.read("GET /mailings", list)
  router.read("GET /mailings/:number", show)
}

// The newest come first. Their numbers have no gaps, so a cursor is just a number. As in the other
// lists, anything that isn't a cursor gets the first page.
fn list(_: Staff<Text>, request: Request, paging: Paging) -> Listing<MailingProgress> {
  database.read(request, state => {
    var number = state.mailing.number, items = List<MailingProgress>()
    if paging.from.to_int() is some(from) and 1 <= from <= number { number = from }
    while number >= 1 and items.size < paging.limit {
      items.push(progress.of_mailing(state, number) else panic("a mailing is never removed"))
      number -= 1
    }

    Listing { items, next: if number >= 1 { "{number}" } else { none } }
  })
}

fn show(_: Staff<Text>, request: Request, number: Int) -> MailingProgress {
  database.read(request, state => error.found(progress.of_mailing(state, number)))
}
