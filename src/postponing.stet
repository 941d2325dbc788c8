// Puts off each copy that a search has added, for as long as that costs no waiting.
import ./draft { Cell }
import ./forecast
import ./greedy { Ranking }
import ./plan { max_count }
import ./search { Search }

// Moves added copies from the cell to `month`, for as long as that makes the waiting no greater.
fn postpone_to(edit search: Search, cell: Cell, month: Size) {
  proved require cell.month < month < search.draft.typed.settings.months

  var step = 1
  loop {
    room = max_count - search.draft.copies(Cell { ..cell, month })
    copies = min(step, min(search.draft.added_copies(cell), room))
    if copies == 0 { return }

    waiting = search.waiting_if_moved(cell, month, copies)
    if waiting <= search.standings[cell.title].waiting {
      search.move_copies(cell, month, copies, waiting)
      step *= 2
    } else if copies > 1 {
      step = 1
    } else {
      return
    }
  }
}

// Returns the months that one of the cell's copies might be put off to. The nearest can be worse
// than a farther one, so each has to be tried. But until a copy arrives, lending goes on as if it
// weren't bought. So a month is too late if, without the copy, readers would by then have waited
// longer than they now do in the whole forecast.
fn later_months(edit search: Search, cell: Cell) -> List<Size> {
  claim every month in result { cell.month < month < search.draft.typed.settings.months }

  settings = search.draft.plan.settings
  checkouts = search.checkouts_with(cell, search.draft.copies(cell) - 1)
  standing = search.standings[cell.title]

  var months = List<Size>()
  for month in cell.month + 1..settings.months {
    day = settings.start_of(month)
    earlier = checkouts[..checkouts.partition_point(checkout => checkout.day < day)]
    if forecast.all_waits(standing.asked[..day], earlier).days > standing.waiting { break }
    months.push(month)
  }

  months
}

// Moves the title's added copies to later months, until moving any one would mean more waiting.
fn postpone_title(edit search: Search, title: Size) {
  while search.standings[title].postponed_version != search.standings[title].version {
    search.mark_postponed(title)
    for month in 0..search.draft.plan.settings.months {
      for offer in 0..search.draft.plan.titles[title].offers.size {
        cell = Cell { title, offer, month }
        if search.draft.added_copies(cell) == 0 { continue }
        for later in later_months(edit search, cell) { postpone_to(edit search, cell, later) }
      }
    }
  }
}

// Leaves no added copy that could be bought later. A move can make another copy needless or worth
// buying, and that can allow more moves. This ends because each change leaves less waiting, or as
// much with fewer or later copies.
pub fn postpone(edit search: Search, ranking: Ranking) {
  claim identical(search.draft.typed, old search.draft.typed)

  loop {
    versions = search.standings.map(standing => standing.version)
    for title in 0..search.standings.size { postpone_title(edit search, title) }
    if search.standings.map(standing => standing.version) == versions { return }

    while greedy.trim(edit search) {}
    greedy.spend(edit search, ranking)
  }
}
