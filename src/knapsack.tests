import random

const ample = 1_000_000_000

fn drawn_lists(
  edit rng: random.Rng,
  titles: Size,
  most_cents: Int,
  most_days: Int = 200,
) -> List<List<Choice>> {
  List.filled_by(titles, _ => {
    var choice = Choice { cents: 0, waiting: 1000 }, choices: List<Choice> = [choice]
    for _ in 0..rng.below(4) {
      choice.cents += rng.between(1, most_cents)
      choice.waiting -= rng.between(1, most_days)
      choices.push(choice)
    }

    choices
  })
}

fn total(lists: [List<Choice>], selection: Selection) -> Choice {
  picked = List.filled_by(lists.size, title => lists[title][selection.picks[title]])
  Choice {
    cents: picked.sum(choice => choice.cents),
    waiting: picked.sum(choice => choice.waiting),
  }
}

// Tries every way to pick, and returns the least waiting and then the least cost.
fn best_outcome(lists: [List<Choice>], budget: Int) -> (Int, Int) {
  if lists.is_empty() { return (0, 0) }
  outcomes = lists[0].filter(choice => choice.cents <= budget).map(choice => {
    (waiting, cents) = best_outcome(lists[1..], budget - choice.cents)
    (choice.waiting + waiting, choice.cents + cents)
  })

  outcomes.min() else panic("the first choice is free")
}

test "with small amounts, the picks are the best that fit" (seed: u64) {
  var rng = random.new(seed)
  (lists, budget) = (drawn_lists(edit rng, rng.below(7), 7), rng.below(60))
  picked = total(lists, choose(lists, budget, ample))
  expect picked.cents <= budget and picked.waiting == best_outcome(lists, budget).0
}

test "of picks that leave the same waiting, the cheapest are made" (seed: u64) {
  var rng = random.new(seed)
  for _ in 0..20 {
    (lists, budget) = (drawn_lists(edit rng, rng.below(6), 7, most_days: 3), rng.below(40))
    picked = total(lists, choose(lists, budget, ample))
    expect (picked.waiting, picked.cents) == best_outcome(lists, budget)
  }
}

test "the picks fit however little work is allowed, and are each list's last if those fit" (
  seed: u64,
) {
  var rng = random.new(seed)
  (lists, most_work) = (drawn_lists(edit rng, 40, 10_000), each(0, 1000, ample))
  all = lists.sum(choices => choices[choices.size - 1].cents)
  budget = rng.below(all + 1)
  expect total(lists, choose(lists, budget, most_work)).cents <= budget
  expect choose(lists, all, most_work).picks == lists.map(choices => choices.size - 1)
}

fn one_purchase(cents: Size, saved: Int) -> List<Choice> {
  [Choice { cents: 0, waiting: saved }, Choice { cents, waiting: 0 }]
}

test "a bargain is given up for a better purchase, among thousands of small ones" {
  small = List.filled_by(2000, at => one_purchase(300 + at % 200, 100))
  lists = small + [one_purchase(400, 365), one_purchase(6000, 2705), one_purchase(6000, 2705)]
  picks = choose(lists, 12_000, ample).picks
  expect picks[2000..] == [0, 1, 1] and picks.sum() == 2
}
