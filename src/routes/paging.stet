// Every list is sent in pages.
import json { Json }
import server/http
import server/store

pub type PageSize = Int where 1 <= it <= 1_000

// `from` is the `next` of the page before.
pub data Paging is http.Query { from: Text = "", limit: PageSize = 100 }

// `after` is the id of the last item that the reader has booked.
pub data Since is http.Query { after: Text = "" }

pub data Page<T> { items: List<T>, next: Text? }
pub Page<T: Json> is Json

pub fn Page.new<T: Owned>(take page: store.Page<T>) -> Page<T> {
  Page { items: take page.items, next: take page.next }
}
