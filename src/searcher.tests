import sim
import ./samples { buying, january, march, metered, plan_of, two_titles }

fn with_budget(dollars: Int) -> Plan {
  var changed = two_titles()
  changed.settings.budget = plan.Usd.units(100 * dollars)
  changed
}

fn wait_for_outcome() {
  while Searcher.outcome() is none { _ = tasks.sleep(20ms) }
}

test "the outcome is that of the search that was started last, however the tasks interleave" {
  (is_stopped, last_budget) = (each(true, false), each(4, 8))
  simulate(
    only: [],
    () => tasks.cancel_when(() => {
      Searcher.start(with_budget(4))
      _ = tasks.yield_now()
      if is_stopped { Searcher.stop() }
      _ = tasks.yield_now()
      Searcher.start(with_budget(last_budget))
      wait_for_outcome()
    }, serve),
  )

  expect Searcher.outcome() is some(:proposal(proposal))
    and proposal.plan.settings.budget.units == 100 * last_budget
}

test "a panic ends just the search" {
  sim.allow_panics(1)

  // Only a bug could leave a purchase before the forecast.
  title = plan.Title { name: "A", offers: [buying(metered, january, 1)] }
  Searcher.start(plan_of(plan.Settings { budget: 100, first_month: march }, [title]))
  tasks.cancel_when(wait_for_outcome, serve)
  expect Searcher.outcome() is some(:crashed(_))
}

test "a search that ends after it was stopped or replaced has no outcome" {
  Searcher.start(with_budget(4))
  if each(true, false) { Searcher.stop() } else { Searcher.start(with_budget(8)) }
  Searcher.finish(with_budget(4), :over_budget)
  expect Searcher.outcome() is none
}
