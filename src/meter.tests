import ./samples { buying, january, two_years }

test "it gives the forecast's waiting, and counts more work for a longer forecast" {
  title = Title { name: "A", waiting: 40, offers: [buying(two_years, january, 1)] }
  work = [12, 24].map(months => {
    settings = Settings { first_month: january, months }
    var meter = Meter.new()
    expect meter.waiting_days(settings, title, supply.readers_by_day(settings, title))
      == forecast.project(settings, title).totals.waits.days
    meter.work
  })

  expect 0 < work[0] < work[1]
}
