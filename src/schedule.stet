// Plays a title as it was entered. The claims here are the rules of lending, in terms of the
// entries and real dates.
import ./lending { Checkout, is_in_request_order, is_well_used, lent, lent_between, served_by }
import ./plan { Settings, Title, date_of, max_days }
import ./supply {
  Entry, Lot, are_all_entries, are_all_readers, checkouts_each, copies_entered, is_in_term,
}

// `asked[day]` readers have asked by that day, and a checkout's `license` is a position in `lots`.
pub data Schedule { asked: List<Size>, lots: List<Lot>, checkouts: List<Checkout> }

spec fn is_from(schedule: Schedule, checkout: Checkout, entry: Entry) -> Bool {
  checkout.license < schedule.lots.size and schedule.lots[checkout.license].entry == entry
}

// The checkouts that start on an entry's copies from day `first` through day `last`.
spec fn lent_from(schedule: Schedule, entry: Entry, first: Int, last: Int) -> Int {
  schedule.checkouts.sum(
    checkout => if is_from(schedule, checkout, entry) and first <= checkout.day <= last {
      checkout.readers
    } else {
      0
    }
  )
}

// At the end of this day, an entry has no more copies out than were entered, and hasn't made more
// checkouts than they allow. And if anyone is still waiting, it has nothing to lend.
spec fn keeps_terms(
  schedule: Schedule,
  settings: Settings,
  title: Title,
  entry: Entry,
  day: Int,
  asked: Int,
) -> Bool {
  copies = copies_entered(title, entry)
  copies_out = lent_from(schedule, entry, day - settings.loan_days + 1, day)
  used = lent_from(schedule, entry, 0, day)
  copies_out <= copies
    and not (checkouts_each(title, entry) is some(limit) and used > limit * copies)
    and (served_by(schedule.checkouts, day) >= asked
      or copies_out == copies
      or not is_in_term(title, entry, date_of(settings, day))
      or (checkouts_each(title, entry) is some(limit) and used == limit * copies))
}

pub fn play(settings: Settings, title: Title) -> Schedule {
  // Every checkout is of a copy that was entered, on a date within that copy's term.
  claim every checkout in result.checkouts {
    checkout.license < result.lots.size
      and copies_entered(title, result.lots[checkout.license].entry) > 0
      and is_in_term(title, result.lots[checkout.license].entry, date_of(settings, checkout.day))
  }

  claim every day, readers in result.asked {
    every entry: Entry { keeps_terms(result, settings, title, entry, day, readers) }
  }

  claim are_all_readers(result.asked, settings, title)
  claim is_in_request_order(result.checkouts, result.asked)

  asked = supply.readers_by_day(settings, title)
  lots = supply.lots(settings, title)
  licenses = lots.map(lot => lot.license)
  checkouts = lending.lend(asked, licenses, settings.loan_days)
  schedule = Schedule { asked, lots, checkouts }
  prove every day, readers in schedule.asked {
    every entry: Entry { keeps_terms(schedule, settings, title, entry, day, readers) }
  } by {
    lots_keep_terms(schedule, settings, title, entry, day, readers)
  }

  schedule
}

// What `lend` promises of an entry's one lot is true of the entry. One with no lot lends nothing.
proof fn lots_keep_terms(
  schedule: Schedule,
  settings: Settings,
  title: Title,
  entry: Entry,
  day: Int,
  asked: Int,
) {
  require 0 <= day < max_days and are_all_entries(schedule.lots, settings, title)
  require every at, lot in schedule.lots {
    is_well_used(schedule.checkouts, at, lot.license, day, asked, settings.loan_days)
      and if lot.license.checkouts is some(limit) { lent(schedule.checkouts, at) <= limit }
  }

  claim keeps_terms(schedule, settings, title, entry, day, asked)

  first = day - settings.loan_days + 1
  if schedule.lots.find_where(lot => lot.entry == entry) is some(at) {
    prove schedule.lots.count(lot => lot.entry == entry) == 1
    prove every other, lot in schedule.lots { (lot.entry == entry) == (other == at) }
    prove lent_from(schedule, entry, first, day) == lent_between(schedule.checkouts, at, first, day)
    prove lent_from(schedule, entry, 0, day) == lent_between(schedule.checkouts, at, 0, day)
  }
}
