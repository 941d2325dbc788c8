// Plays a title's waiting list for the search, and counts the work that takes. The search stops by
// this count and not by the clock, so that a plan always gets the same suggestions.
import ./forecast
import ./lending { Checkout, License }
import ./plan { Settings, Title }
import ./supply

// A unit of work takes about half a nanosecond. The amounts that are added only have to be roughly
// right, but changing one moves where a large search stops, and so can change its suggestions.
pub type Meter { pub readonly work: Size = 0 }

pub fn Meter.new() -> Meter { Meter {} }

pub fn Meter.add(edit self, work: Size) { @work += work }

// Returns the title's licenses in the order that they're lent.
pub fn licenses_of(settings: Settings, title: Title) -> List<License> {
  supply.lots(settings, title).map(lot => lot.license)
}

pub fn Meter.lend(
  edit self,
  settings: Settings,
  licenses: [License],
  asked: [Size],
) -> List<Checkout> {
  checkouts = lending.lend(asked, licenses, settings.loan_days)

  // These weights come from timing it, together with setting up the licenses.
  per_checkout = 15 + licenses.size + 3 * licenses.count(license => license.row is not none)
  @add(500 + 2 * asked.size + 100 * licenses.size + checkouts.size * per_checkout)
  checkouts
}

pub fn Meter.checkouts(
  edit self,
  settings: Settings,
  title: Title,
  asked: [Size],
) -> List<Checkout> {
  @lend(settings, licenses_of(settings, title), asked)
}

pub fn Meter.waiting_days(edit self, settings: Settings, title: Title, asked: [Size]) -> Int {
  forecast.all_waits(asked, @checkouts(settings, title, asked)).days
}
