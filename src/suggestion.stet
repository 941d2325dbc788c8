// Lists what a search has added to the plan, and the waiting that each purchase saves.
import ./draft {
  Cell, Draft, changes_only_purchases, copies_at, is_in_table, same_tables_cost_the_same,
}
import ./meter { Meter }
import ./plan { Plan, cents_planned }
import ./search { Standing }

// `days_saved` supposes that the suggestions before this one are bought too.
pub data Suggestion { cell: Cell, copies: Size, days_saved: Int }

// The suggestions are just what `plan` adds to `typed`, with one for each cell that has more
// copies.
pub spec fn lists_additions(suggestions: [Suggestion], plan: Plan, typed: Plan) -> Bool {
  suggestions.all(
    suggestion => suggestion.copies
      == copies_at(plan, suggestion.cell) - copies_at(typed, suggestion.cell)
  )
    and every cell: Cell {
      suggestions.count(suggestion => suggestion.cell == cell)
        == if copies_at(plan, cell) > copies_at(typed, cell) { 1 } else { 0 }
    }
}

pub spec fn cents_suggested(suggestions: [Suggestion], typed: Plan) -> Int {
  suggestions.sum(suggestion => {
    cell = suggestion.cell
    if is_in_table(typed, cell) {
      typed.titles[cell.title].offers[cell.offer].price.units * suggestion.copies
    } else {
      0
    }
  })
}

// Makes the search's additions to the original plan again, by title and month, to find what each
// one saves.
pub fn explain(draft: Draft, standings: [Standing]) -> List<Suggestion> {
  claim lists_additions(result, draft.plan, draft.typed)
  claim cents_suggested(result, draft.typed)
    == cents_planned(draft.plan) - cents_planned(draft.typed)

  var suggestions = List<Suggestion>(), original = copy draft.typed, meter = Meter.new()
  settings = original.settings
  cells = draft.additions()
  for at, cell in cells {
    invariant every other: Cell {
      suggestions.count(suggestion => suggestion.cell == other)
        == cells[..at].count(listed => listed == other)
    }

    invariant suggestions.all(
      suggestion => suggestion.copies
        == copies_at(draft.plan, suggestion.cell) - copies_at(draft.typed, suggestion.cell)
    )

    invariant changes_only_purchases(original, draft.typed)
    invariant cents_planned(original)
      == cents_planned(draft.typed) + cents_suggested(suggestions, draft.typed)
    invariant every other: Cell {
      copies_at(original, other)
        == if cells[..at].count(listed => listed == other) > 0 {
          copies_at(draft.plan, other)
        } else {
          copies_at(draft.typed, other)
        }
    }

    prove cells.count(listed => listed == cell) > 0
    prove cells[..at].count(listed => listed == cell) == 0
    prove is_in_table(draft.typed, cell) and copies_at(original, cell) == draft.typed_copies(cell)
    copies = draft.added_copies(cell)
    asked = standings[cell.title].asked
    before = original.titles[cell.title].value
    after = before.with_copies(cell.offer, settings.month(cell.month), draft.copies(cell))
    days_saved =
      meter.waiting_days(settings, before, asked) - meter.waiting_days(settings, after, asked)
    suggestions.push(Suggestion { cell, copies, days_saved })
    original.titles[cell.title] = Frozen.of(after)
  }

  proof same_tables_cost_the_same(original, draft.plan, draft.typed)
  suggestions
}
