// Turns a title's owned copies and purchases into licenses on the forecast's calendar.
import ./lending { License }
import ./plan { Holding, Offer, Settings, Title }

pub data Lot { license: License, is_pay_per_use: Bool }

// Returns none for copies that expired before the forecast began.
fn owned_lot(settings: Settings, holding: Holding) -> Lot? {
  var expires: Size? = none
  if holding.last_day is some(date) {
    last_day = try Size.of(settings.day_of(date))
    expires = last_day + 1
  }

  checkouts = holding.checkouts_left.map(left => left * holding.copies)
  Lot {
    license: License { copies: holding.copies, arrives: 0, expires, checkouts },
    is_pay_per_use: false,
  }
}

fn bought_lot(settings: Settings, offer: Offer, month: Int, copies: Size) -> Lot {
  license = License {
    copies,
    arrives: settings.start_of(month),
    expires: offer.terms.months.map(months => settings.start_of(month + months)),
    checkouts: offer.terms.checkouts.map(limit => limit * copies),
  }

  Lot { license, is_pay_per_use: offer.terms.is_pay_per_use() }
}

// Returns the lots in the order that they should be lent. Copies that aren't metered cost nothing
// to lend, so they go first. Then come the checkouts that would expire soonest, and paying for a
// single use is the last resort.
pub fn lots(settings: Settings, title: Title) -> List<Lot> {
  var found = title.holdings.filter_map(holding => owned_lot(settings, holding))
  for offer in title.offers {
    for month, copies in offer.purchases {
      found.push(bought_lot(settings, offer, settings.first_month.months_until(month), copies))
    }
  }

  found.sort_by(
    lot => (
      lot.license.checkouts is not none,
      lot.is_pay_per_use,
      lot.license.expires else Int.max_value(),
      lot.license.arrives,
    )
  )
  found
}

// Returns how many readers have asked by each day. Those already on the list count from the first
// day, and a month's new requests are spread evenly over it.
pub fn readers_by_day(settings: Settings, title: Title) -> List<Size> {
  var asked = List<Size>(), earlier: Size = title.waiting
  for month in 0..settings.months {
    requests = title.requests_in(settings.month(month))
    days = settings.start_of(month + 1) - settings.start_of(month)

    // Each request comes in the middle of its share of the month.
    for day in 1..=days {
      asked.push(earlier + (2 * requests * day + days - 1) / (2 * days))
    }

    earlier += requests
  }

  asked
}
