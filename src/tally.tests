import random
import ./terms { Holding }

const holding = Holding { portfolio: "main", region: :german }
const monday = SnapshotId { holding, name: "monday", serial: 1 }

fn tally_of_ten() -> Tally {
  var tally = Tally.new(monday, 10)
  tally.record(Mark { amount: 100, below: 3 })
  tally.record(Mark { amount: 300, below: 7 })
  tally
}

test "a count has to fit between those of the amounts on both sides" {
  var tally = tally_of_ten()
  (amount, below) = each((200, 2), (200, 8), (100, 4), (300, 6), (99, 4), (301, 11))
  expect tally.record(Mark { amount, below }) fails :contradiction
  expect tally == tally_of_ten()
}

test "an answer can be repeated, or equal to its neighbor's" {
  var tally = tally_of_ten()
  (amount, below) = each((100, 3), (200, 3), (200, 7), (1, 0), (0, 1), (301, 10))
  tally.record(Mark { amount, below })
  expect tally.known_below(amount) == below
}

test "the count at 0, and at each end of the range, is the region's to give" {
  var tally = tally_of_ten()
  (amount, below) = each((End.bottom.amount, 2), (0, 3), (End.top.amount, 8))
  expect tally.known_below(amount) is none
  expect tally.record(Mark { amount, below: 11 }) fails :contradiction
  tally.record(Mark { amount, below })
  expect tally.known_below(amount) == below
}

test "between two equal counts there's nothing to ask" {
  var tally = tally_of_ten()
  expect tally.known_below(150) is none
  tally.record(Mark { amount: 200, below: 3 })
  expect tally.known_below(150) == 3
  expect tally.known_below(201) is none
  expect Tally.new(monday, 0).known_below(150) == 0
}

test "a full tally takes no new amounts, and still tells a repeat from a contradiction" {
  var tally = Tally.new(monday, 1)
  for amount in 1..=max_marks { tally.record(Mark { amount, below: 0 }) }

  expect tally.record(Mark { amount: max_marks + 1, below: 0 }) fails :full
  expect tally.record(Mark { amount: 5, below: 1 }) fails :contradiction
  tally.record(Mark { amount: 5, below: 0 })
}

type Small = Int where -4 <= it <= 8

test "truthful answers are accepted in any order" (claims: List<Small>, amounts: List<Small>) {
  var tally = Tally.new(monday, claims.size)
  for amount in amounts {
    tally.record(Mark { amount, below: claims.count(it => it < amount) })
  }

  for amount in -5..10 {
    known = tally.known_below(amount)
    if amounts.any(it => it == amount) { expect known is not none }
    if known is some(count) { expect count == claims.count(it => it < amount) }
  }
}

test "merges lose no count and miss no contradiction, whatever order the amounts come in" (
  seed: u64,
) {
  var rng = random.new(seed), tally = Tally.new(monday, 1_000_000), asked = Set<Int>()
  while asked.size < 3 * max_recent {
    amounts = List.filled_by(1 + rng.below(2_000), _ => rng.below(40_000))
    tally = tally.with_answers(amounts.map(amount => Mark { amount, below: 2 * amount + 1 }))
    asked.extend(amounts)
  }

  for amount in 0..40_000 {
    expect tally.known_below(amount) == if asked.has(amount) { some(2 * amount + 1) } else { none }
  }

  amount = asked.keys()[rng.below(asked.size)]
  expect tally.record(Mark { amount: amount + 1, below: 2 * amount }) fails :contradiction
  expect tally.record(Mark { amount: amount - 1, below: 2 * amount + 2 }) fails :contradiction
}
