// How a list is asked for and sent, a page at a time.
import json { Json }
import server/http
import server/store

pub type PageSize = Int where 1 <= it <= 200

// `from` is the previous page's `next`.
pub data Wanted is http.Query { from: Text = "", limit: PageSize = 50 }

pub data Listing<Item: Owned> { items: List<Item>, next: Text? }
pub Listing<Item: Json> is Json { writes_null = true }

pub fn Listing.new<Item>(take page: store.Page<Item>) -> Listing<Item> {
  Listing { items: page.items, next: page.next }
}
