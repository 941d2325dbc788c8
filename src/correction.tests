import random
import ./forecast
import ./holding { listed_batches }
import ./model
import ./plan { Title }
import ./samples { drawn_plan }

test "a correction leaves the copies that a model of single copies does" (seed: u64) {
  var rng = random.new(seed)
  for _ in 0..20 {
    plan = drawn_plan(edit rng, 3)
    for row in plan.titles.flat_map(title => title.holdings) {
      if row.is_pay_per_use { continue }
      checkouts: List<Count?> = [row.checkouts_left, row.checkouts_left, none, rng.below(8)]
      entered = Correction {
        copies: rng.between(1, row.copies + 2),
        checkouts_left: checkouts[rng.below(4)],
      }

      result = corrected(plan.settings, row, entered)
      expect model.copies_of(plan.settings, result)
        == model.copies_after_correction(plan.settings, row, entered)
      if listed_batches(row).is_empty() {
        expect result == Holding(copies: entered.copies, checkouts_left: entered.checkouts_left)
      }

      title = Title { name: "A", waiting: rng.below(20), holdings: [result] }
      expect forecast.project(plan.settings, title) == model.forecast_of(plan.settings, title)
    }
  }
}
