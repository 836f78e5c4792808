// A list of answers that agree with each other, in rising order.
import ./terms { Amount, Count }

// One answer: `below` of the claims are for less than `amount`.
pub data Mark { amount: Amount, below: Count }

// A larger amount never has fewer claims below it.
spec fn precedes(a: Mark, b: Mark) -> Bool { a.amount < b.amount and a.below <= b.below }

spec fn are_in_order(marks: [Mark]) -> Bool {
  every j in 0..marks.size {
    every i in 0..j { precedes(marks[i], marks[j]) }
  }
}

const block_size = 32

// A binary search of a long list misses the processor's cache at most of its steps. So a merged
// list has an index, with the last amount of each whole block, and a search reads just one block.
pub type Marks { pub readonly list: List<Mark>, index: List<Amount> = [] }
  claim are_in_order(@list)
  claim @index.is_empty() or @index.size == @list.size / block_size
  claim every i, amount in @index { amount == @list[block_size * (i + 1) - 1].amount }

pub fn Marks.new() -> Marks { Marks { list: [] } }

// Whether the mark is for a new amount, and agrees with all of these.
pub spec fn Marks.can_take(self, mark: Mark) -> Bool {
  every own in @list { precedes(own, mark) or precedes(mark, own) }
}

pub spec fn Marks.fits_with(self, other: Marks) -> Bool {
  every mark in other.list { @can_take(mark) }
}

// Returns the position of the first mark that's at `amount` or above it, or else the end.
fn Marks.position(self, amount: Amount) -> Size {
  claim result <= @list.size
  claim every i, mark in @list { (i < result) == (mark.amount < amount) }

  if @index.is_empty() { return @list.partition_point(mark => mark.amount < amount) }
  start = block_size * @index.partition_point(it => it < amount)
  start + @list[start..].first_items(block_size).count(mark => mark.amount < amount)
}

pub fn Marks.has_amount(self, amount: Amount) -> Bool {
  claim result == any mark in @list { mark.amount == amount }

  @list.get(@position(amount))?.amount == amount
}

// Returns the fewest and the most of `claim_count` claims that these marks leave below `amount`.
pub fn Marks.bounds(self, amount: Amount, claim_count: Count) -> (Count, Count) {
  claim every mark in @list {
    (mark.amount > amount or mark.below <= result.0)
      and (mark.amount < amount or mark.below >= result.1)
  }

  claim result.0 == 0 or any mark in @list { mark.amount <= amount and mark.below == result.0 }
  claim result.1 == claim_count
    or any mark in @list { mark.amount >= amount and mark.below == result.1 }

  at = @position(amount)
  if @list.get(at) is some(next) and next.amount == amount { return (next.below, next.below) }
  (@list.get(at - 1)?.below else 0, @list.get(at)?.below else claim_count)
}

pub fn Marks.insert(edit self, mark: Mark) {
  proved require @can_take(mark)
  claim @list.size == old @list.size + 1
  claim every any_mark: Mark {
    @list.has(any_mark) == (any_mark == mark or (old @list).has(any_mark))
  }

  @list.insert(@position(mark.amount), mark)
  @index.clear()
}

pub fn Marks.merged_with(self, other: Marks) -> Marks {
  proved require @fits_with(other)
  claim result.list.size == @list.size + other.list.size
  claim every mark: Mark {
    result.list.has(mark) == (@list.has(mark) or other.list.has(mark))
  }

  var list = List<Mark>(), copied = 0
  list.reserve(@list.size + other.list.size)
  for mark in other.list {
    at = @position(mark.amount)
    list.extend(@list[copied..at])
    list.push(mark)
    copied = at
  }

  list.extend(@list[copied..])
  index = List.filled_by(list.size / block_size, i => list[block_size * (i + 1) - 1].amount)
  Marks { list, index }
}
