// Searches an index as a site's visitor would.
import nearads { Cursor, Hit, Index, Point, Query }

pub const page_size = 20

// A visitor's search, and how many pages they'll look at. The words have spaces between them.
pub data Visit { near: Point, words: Text, without: Text, page_count: Size }

pub fn Visit.query(self) -> Query {
  Query { near: @near, words: @words.words().list(), without: @without.words().list() }
}

// Turns up to page_count pages, and passes on each one's hits and its link to the next.
pub fn turn_pages(index: Index, query: Query, page_count: Size, see: fn([Hit], Text?)) {
  var cursor: Cursor? = none
  for _ in 0..page_count {
    page = index.search(query, page_size, after: cursor)
    link = page.next.map(next => next.text())
    see(page.hits, link)
    text = link else return
    cursor = Cursor.parse(text) else panic("{text} isn't a cursor")
  }
}
