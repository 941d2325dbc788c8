// Shares a budget among titles, by picking one choice from each title's list.
//
// It first spends by days saved per cent, until a step doesn't fit. That step's rate is what money
// is worth, and no picks could do better than these by more than the worth of what's left. So only
// the few swaps that lose less than that, at that rate, have to be tried in combination.

// Estimates, in a Meter's units, of the work of picking. It plays no waiting list, but on a large
// plan it takes long enough that the search has to count it. Trying a swap is some arithmetic and a
// lookup, while each list and each choice is copied, ranked and sorted.
const work_per_swap = 20
const work_per_list = 200
const work_per_choice = 100

// What some purchases cost, and the days of waiting that they leave. The lesser of two is the
// better, so the waiting comes first and the cost breaks a tie.
pub data Choice { waiting: Int, cents: Size }

Choice is Ordered

// `picks` has a position in each list. `rate` is the days that one more cent would save.
pub data Selection { picks: List<Size>, rate: F64, work: Size = 0 }

// Puts cost and waiting on one scale, on which less is better.
pub fn Choice.burden(self, rate: F64) -> F64 { F64(@waiting) + rate * F64(@cents) }

// A step from one of a title's choices to a dearer one.
data Step { title: Size, from: Size, to: Size, rate: F64 }

// Another pick for a title, and how it compares with the first. `loss` is the burden that it adds.
data Swap { title: Size, pick: Size, cents: Int, saved: Int, loss: F64 }

// A set of swaps, at most one for each title, and the cents that it leaves, which may be negative.
// Sets share their earlier swaps, so `last` is a position in a list of links.
data Mix { left: Int, saved: Int = 0, loss: F64 = 0.0, last: Size? = none }
data Link { title: Size, pick: Size, earlier: Size? }

// Returns steps from the first choice to the last, each at a lower rate than the one before. They
// skip any choice that a dearer one is better value than.
fn steps_through(title: Size, choices: [Choice]) -> List<Step> {
  var steps = List<Step>()
  for to in 1..choices.size {
    var step = step_between(title, choices, to - 1, to)
    while steps.last() is some(last) and last.rate <= step.rate {
      step = step_between(title, choices, last.from, to)
      _ = steps.pop()
    }

    steps.push(step)
  }

  steps
}

fn step_between(title: Size, choices: [Choice], from: Size, to: Size) -> Step {
  saved = choices[from].waiting - choices[to].waiting
  Step { title, from, to, rate: F64(saved) / F64(choices[to].cents - choices[from].cents) }
}

fn by_value(lists: [List<Choice>], budget: Size) -> Selection {
  var steps = List<Step>()
  for title, choices in lists { steps.append(steps_through(title, choices)) }
  steps.sort_by(step => -step.rate)

  var picks: List<Size> = List.filled(lists.size, 0), left: Int = budget
  for step in steps {
    left -= lists[step.title][step.to].cents - lists[step.title][step.from].cents
    if left < 0 { return Selection { picks, rate: step.rate } }
    picks[step.title] = step.to
  }

  Selection { picks, rate: 0.0 }
}

// Returns each title's swaps that lose less than `most`, with the least loss first.
fn swaps_by_title(lists: [List<Choice>], selection: Selection, most: F64) -> List<List<Swap>> {
  var groups = List<List<Swap>>()
  for title, choices in lists {
    picked = choices[selection.picks[title]]
    var swaps = List<Swap>()
    for pick, choice in choices {
      (cents, saved) = (choice.cents - picked.cents, picked.waiting - choice.waiting)
      loss = selection.rate * F64(cents) - F64(saved)
      if cents != 0 and loss < most { swaps.push(Swap { title, pick, cents, saved, loss }) }
    }

    if not swaps.is_empty() { groups.push(swaps.sorted_by(swap => swap.loss)) }
  }

  groups.sort_by(swaps => swaps[0].loss)
  groups
}

// Amounts share a band if they have the same sign, size and first seven binary digits, so each
// amount up to 128 has its own. Keeping one mix for each band keeps their number small.
fn band(cents: Int) -> u64 { F64(cents).bits() >> 46 }

// Makes the best mix of swaps that it finds to fit in the cents that are `left`.
fn Selection.make_swaps(edit self, lists: [List<Choice>], left: Size, most_work: Size) {
  worth_left = @rate * F64(left)
  var best = Mix { left }, links = List<Link>()
  var mixes = Map.of_pairs([(band(left), best)])
  for swaps in swaps_by_title(lists, self, worth_left) {
    if @work > most_work { break }
    for mix in mixes.values() {
      for swap in swaps {
        @work += work_per_swap
        loss = mix.loss + swap.loss

        // Even if it spent every cent, this couldn't save more than the best does.
        if worth_left - loss <= F64(best.saved) { break }

        next = Mix {
          left: mix.left - swap.cents,
          saved: mix.saved + swap.saved,
          loss,
          last: links.size,
        }

        is_best = next.left >= 0 and (next.saved, next.left) > (best.saved, best.left)
        is_kept = not (mixes.get(band(next.left)) is some(rival) and rival.loss <= loss)
        if is_best { best = next }
        if is_kept { mixes[band(next.left)] = next }
        if is_best or is_kept {
          links.push(Link { title: swap.title, pick: swap.pick, earlier: mix.last })
        }
      }
    }
  }

  var last = best.last
  while last is some(at) {
    @picks[links[at].title] = links[at].pick
    last = links[at].earlier
  }
}

// Returns picks that fit the budget, with as little waiting and then as little cost as it can find
// in about `most_work`, as a Meter counts it. Each list begins with a choice that's free, and each
// of its other choices costs more and leaves less waiting than the one before.
pub fn choose(lists: [List<Choice>], budget: Size, most_work: Size) -> Selection {
  var selection = by_value(lists, budget), left = budget
  for title, pick in selection.picks { left -= lists[title][pick].cents }
  selection.make_swaps(lists, left, most_work)
  selection.work += lists.sum(choices => work_per_list + work_per_choice * choices.size)
  selection
}
