// Sums up a title's projected checkouts: the waits, the expirations and what goes unused.
import ./lending { Checkout, before, served_by, served_by_day }
import ./losses
import ./plan { Plan, Settings, Title, readers_expected }
import ./schedule { Schedule }
import ./supply { are_all_readers, has_readers_of }

// How a group of readers fares. The days are counted up to the end of the forecast, so they're only
// a lower bound if some of the readers are still waiting then.
pub data Waits { readers: Size = 0, days: Size = 0, still_waiting: Size = 0 }

pub data MonthForecast {
  // For the readers who ask in this month. The first month includes those who are on the list now.
  waits: Waits,
  checkouts: Size,
  waiting_at_end: Size,
  copies_expiring: Size = 0,
  unused: Size = 0,
}

pub data Totals {
  waits: Waits = Waits {},
  // Checkouts that are lost for good, and those that could still be lent after the forecast.
  unused: Size = 0,
  left_over: Size = 0,
}

pub data Forecast { months: List<MonthForecast>, totals: Totals }

// Rounds to the nearest day, and returns none if there are no readers.
pub fn Waits.average(self) -> Int? {
  if @readers == 0 { none } else { (2 * @days + @readers) / (2 * @readers) }
}

pub fn Totals.plus(self, other: Totals) -> Totals {
  waits = Waits {
    readers: @waits.readers + other.waits.readers,
    days: @waits.days + other.waits.days,
    still_waiting: @waits.still_waiting + other.waits.still_waiting,
  }

  Totals { waits, unused: @unused + other.unused, left_over: @left_over + other.left_over }
}

// Returns the waits of all readers. `asked` and `checkouts` are as for `lending.lend`.
pub fn all_waits(asked: [Size], checkouts: [Checkout]) -> Waits {
  readers = asked.last() else 0
  days_spared = checkouts.sum(checkout => checkout.readers * (asked.size - checkout.day))
  Waits {
    readers,
    days: asked.sum() - days_spared,
    still_waiting: readers - checkouts.sum(checkout => checkout.readers),
  }
}

// Returns the waits of the readers who are numbered from `first` up to `end`.
fn group_waits(asked: [Size], served: [Size], first: Size, end: Size) -> Waits {
  claim result.readers == end - first
  claim if asked.size > 0 and asked[asked.size - 1] >= end {
    result.still_waiting == max(end - max(before(served, asked.size), first), 0)
  }

  var days = 0, waiting = 0
  for day in 0..asked.size {
    waiting = max(min(asked[day], end) - max(served[day], first), 0)
    days += waiting
  }

  Waits { readers: end - first, days, still_waiting: waiting }
}

// The readers who ask in the forecast's first `months` months. In the first month, that includes
// those who are on the list now.
spec fn asked_in(settings: Settings, title: Title, months: Int) -> Int {
  if months <= 0 { 0 } else { readers_expected(settings, title, months) }
}

// The checkouts that start in the forecast's first `months` months.
spec fn served_in(settings: Settings, checkouts: [Checkout], months: Int) -> Int {
  if 0 < months <= 60 { served_by(checkouts, settings.start_of(months) - 1) } else { 0 }
}

// Whoever has asked and hasn't been served is in line at the month's end. Readers are served in
// order, so those who are never served are the last to ask.
spec fn counts_readers(
  month: MonthForecast,
  index: Int,
  settings: Settings,
  title: Title,
  checkouts: [Checkout],
) -> Bool {
  (first, end) = (asked_in(settings, title, index), asked_in(settings, title, index + 1))
  served = served_in(settings, checkouts, index + 1)
  month.checkouts == served - served_in(settings, checkouts, index)
    and month.waiting_at_end == end - served
    and month.waits.readers == end - first
    and month.waits.still_waiting
      == max(end - max(checkouts.sum(checkout => checkout.readers), first), 0)
}

// Returns each month's waits and checkouts, with nothing expiring or unused yet.
fn readers_by_month(
  settings: Settings,
  title: ProofOnly<Title>,
  asked: [Size],
  checkouts: [Checkout],
) -> List<MonthForecast> {
  proved require are_all_readers(asked, settings, title)
  claim result.size == settings.months
  claim every index, month in result { counts_readers(month, index, settings, title, checkouts) }

  served = served_by_day(checkouts, asked.size)
  prove served_by(checkouts, asked.size - 1) == checkouts.sum(checkout => checkout.readers)
  var months = List<MonthForecast>()
  for month in 0..settings.months {
    (start, end) = (settings.start_of(month), settings.start_of(month + 1))
    prove has_readers_of(asked, settings, title, month + 1)
    prove before(asked, start) == asked_in(settings, title, month)
    prove before(asked, end) == asked_in(settings, title, month + 1)
    prove before(asked, end) <= asked[asked.size - 1]
    months.push(MonthForecast {
      waits: group_waits(asked, served, before(asked, start), before(asked, end)),
      checkouts: before(served, end) - before(served, start),
      waiting_at_end: before(asked, end) - before(served, end),
    })
  }

  months
}

proof fn months_add_up(
  months: [MonthForecast],
  settings: Settings,
  title: Title,
  checkouts: [Checkout],
) {
  require every index, month in months { counts_readers(month, index, settings, title, checkouts) }
  claim months.sum(month => month.checkouts) == served_in(settings, checkouts, months.size)
  claim months.sum(month => month.waits.readers) == asked_in(settings, title, months.size)
  claim months.sum(month => month.waits.still_waiting)
    == max(asked_in(settings, title, months.size) - checkouts.sum(checkout => checkout.readers), 0)

  if months.size > 0 {
    months_add_up(months[..months.size - 1], settings, title, checkouts)
  }
}

pub fn project(settings: Settings, title: Title) -> Forecast {
  // Every reader who is expected is either served or counted as still waiting.
  claim result.totals.waits.readers == readers_expected(settings, title, settings.months)
  claim result.totals.waits.still_waiting
    == result.totals.waits.readers - result.months.sum(month => month.checkouts)

  // Each of those is also counted under one month.
  claim result.months.sum(month => month.waits.still_waiting) == result.totals.waits.still_waiting

  // The months' counts are of the checkouts that the rules of lending are proved for.
  claim result.months.size == settings.months and every index, month in result.months {
    counts_readers(month, index, settings, title, schedule.play(settings, title).checkouts)
  }

  Schedule { asked, lots, checkouts } = schedule.play(settings, title)
  var months = readers_by_month(settings, proof_only(title), asked, checkouts)
  lost = losses.count(settings, lots, checkouts)
  for index, edit month in months {
    month.copies_expiring = lost.copies_expiring[index]
    month.unused = lost.unused[index]
  }

  totals = Totals {
    waits: all_waits(asked, checkouts),
    unused: lost.unused.sum(),
    left_over: lost.left_over,
  }

  proof months_add_up(months, settings, title, checkouts)
  prove has_readers_of(asked, settings, title, settings.months)
  Forecast { months, totals }
}

// This is optional only for the claim below, to which it's none if the call doesn't return.
fn left_waiting(settings: Settings, title: Title) -> Size? {
  project(settings, title).totals.waits.still_waiting
}

pub fn plan_totals(plan: Plan) -> Totals {
  // No title's readers are left out.
  claim result.waits.still_waiting
    == plan.titles.sum(title => left_waiting(plan.settings, title.value) else 0)

  var totals = Totals {}
  for title in plan.titles {
    totals = totals.plus(project(plan.settings, title.value).totals)
  }

  totals
}
