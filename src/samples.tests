// Plans for the other tests to share.
import time { Date, YearMonth }
import ./plan { Holding, Offer, Plan, Settings, Terms, Title }

pub const january = YearMonth { year: 2027, month: 1 }
pub const february = YearMonth { year: 2027, month: 2 }
pub const march = YearMonth { year: 2027, month: 3 }
pub const april = YearMonth { year: 2027, month: 4 }
pub const may = YearMonth { year: 2027, month: 5 }

pub const two_years = Offer { price: 60, terms: Terms { months: 24 } }
pub const metered = Offer { price: 27.50, terms: Terms { checkouts: 26 } }
pub const pay_per_use = Offer { price: 4, terms: Terms { checkouts: 1 } }

pub fn date(text: Str) -> Date { Date.read(text) else panic("that's a date") }

pub fn buying(offer: Offer, month: YearMonth, copies: Int) -> Offer {
  Offer { ..offer, purchases: Map.of_pairs([(month, copies)]) }
}

pub fn plan_of(settings: Settings, titles: [Title]) -> Plan {
  Plan { settings, titles: titles.map(title => Frozen.of(title)) }
}

pub fn two_titles() -> Plan {
  plan_of(Settings { budget: 200, first_month: january, months: 12 }, [
    Title {
      name: "The Salt Road",
      isbn: "9780000000019",
      waiting: 20,
      requests: Map.of_pairs([(january, 3)]),
      holdings: [Holding { copies: 1, last_day: date("2027-03-15") }],
      offers: [two_years, pay_per_use],
    },
    Title { name: "Night Ferry", waiting: 4, offers: [metered] },
  ])
}
