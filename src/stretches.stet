// Pages through a window one stretch of runs at a time, so that no history can make a page slow.
import error
import sql { Row }
import server/db { Page, PageRequest }
import ./access { Maintainer }
import ./selection { rows_in_range }
import ./window { Window }

// A page looks at no more runs than this, however few it lists. The largest take about 6 s.
const max_stretch = 100_000

// Returns a page of runs in the order of their numbers. `rows_in` says which to list, and is given
// the window cut down to one stretch. If the page isn't full by the end of that, its `next` leads
// on from there.
pub fn page<R: Row + Owned>(
  maintainer: Maintainer,
  window: Window,
  wanted: PageRequest,
  rows_in: fn(Window) -> sql.Rows<access.Runs> fails error.Error,
) -> Page<R> {
  through = end_of_stretch(maintainer, window, wanted.after)
  var found = db.page<R>(rows_in(Window { ..window, through }), "number", wanted)
  if found.next is none and through < window.through { found.next = cursor_after(through) }
  found
}

data Numbered is Row { number: Int }

// The number of the last run that a page may look at. Only `db.page` can read `after`, so it's
// asked which run comes next.
fn end_of_stretch(maintainer: Maintainer, window: Window, after: Text?) -> Int {
  if window.range_size() <= max_stretch { return window.through }
  rows = rows_in_range(maintainer, window)
  [first] = db.page<Numbered>(rows, "number", PageRequest { after, limit: 1 }).items
    else return window.through
  first.number + min(window.through - first.number, max_stretch - 1)
}

// The `next` of a page that ends at this number. Only `db.page` can spell one.
fn cursor_after(number: Int) -> Text? {
  two: sql.Rows<Numbered> = "select number from generate_series({number}, {number + 1}) number"
  db.page<Numbered>(two, "number", PageRequest { limit: 1 }).next
}
