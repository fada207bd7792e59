// How a client asks for a list, and gets it a page at a time.
import json { Json }
import server/http
import server/store

pub type PageSize = Int where 1 <= it <= 200
pub data Paging is http.Query { from: Text = "", limit: PageSize = 50 }

// `next` is the `from` of the following page, and is left out of the last one.
pub data Listing<T> { items: List<T>, next: Text? }
pub Listing<T: Json> is Json

pub fn listing<T: Owned>(take page: store.Page<T>) -> Listing<T> {
  Listing { items: take page.items, next: page.next }
}
