// Narrows down the amount of the claim that has a given rank among several snapshots' claims.
//
// A search keeps no state. It starts from the whole range each time, and goes as far as the tallies
// take it. Every search splits a range at the same amount, so it reuses the counts that were asked
// for other percentiles and other sets of portfolios, and when a region replaces its snapshot, the
// others' counts still serve.
import ./tally { Tally, count_below }
import ./terms { Amount, Count, End, amount_limit, is_beyond, max_claims, max_sources, min_amount }

// The claim at `rank`, counting from 1, is for `amount`. The lists have a count for each tally.
pub data Finding {
  rank: Int,
  amount: Amount,
  below: List<Count>,    // the claims for less than `amount`
  through: List<Count>,  // the claims for `amount` or less
}

pub type Progress = found(Finding) | beyond(End) | needs(Amount)

// Whether `counts` has each snapshot's own count of its claims below `amount`.
pub spec fn are_counts_of(tallies: [Frozen<Tally>], amount: Int, counts: [Count]) -> Bool {
  counts.size == tallies.size
    and every i in 0..tallies.size { tallies[i].settles(amount, counts[i]) }
}

// Whether the counts are the regions' own, and leave no other amount for that rank.
pub spec fn Finding.is_proved_by(self, tallies: [Frozen<Tally>]) -> Bool {
  @amount < amount_limit
    and are_counts_of(tallies, @amount, @below)
    and are_counts_of(tallies, @amount + 1, @through)
    and @below.sum() < @rank <= @through.sum()
}

// Whether the regions' own counts put the claim at `rank` beyond this end of the range.
pub spec fn is_proved_beyond(tallies: [Frozen<Tally>], rank: Int, end: End) -> Bool {
  any counts: List<Count> {
    are_counts_of(tallies, end.amount, counts) and (rank <= counts.sum()) == (end is :bottom)
  }
}

pub spec fn have_counted_zero(tallies: [Frozen<Tally>]) -> Bool {
  every tally in tallies { tally.known_below(0) is not none }
}

// The claim lies from one of these up to another. Until a count has bounded it on one side, that
// bound is a centime outside the amounts that can be asked about, and stands for all that's beyond.
type Bound = Int where min_amount - 1 <= it <= amount_limit + 1

pub fn locate(tallies: [Frozen<Tally>], rank: Int) -> Progress {
  proved require tallies.size <= max_sources
    and 1 <= rank <= tallies.sum(tally => tally.claim_count)
  claim terminates
  claim never panics
  claim if result is :found(finding) { finding.rank == rank and finding.is_proved_by(tallies) }
  claim if result is :beyond(end) { is_proved_beyond(tallies, rank, end) }

  // A search only stops short for a count that some region has yet to give.
  claim if result is :needs(amount) {
    any tally in tallies { tally.known_below(amount) is none }
  }

  claim if result is :needs(amount) {
    stop_of(tallies, rank) == amount
  } else {
    stop_of(tallies, rank) is none
  }

  // It only goes below 0 once every snapshot's count there is known.
  claim if result is :needs(amount) and amount < 0 { have_counted_zero(tallies) }

  var low: Bound = min_amount - 1, below = tallies.map(_ => Count(0))
  var high: Bound = amount_limit + 1, through = tallies.map(tally => tally.claim_count)
  while high - low > 1 {
    invariant low < high and below.sum() < rank <= through.sum()
    invariant low < min_amount or are_counts_of(tallies, low, below)
    invariant high > amount_limit or are_counts_of(tallies, high, through)

    // The upper bound only gets down to 0 by a count there.
    invariant high > 0 or have_counted_zero(tallies)
    invariant stop_between(tallies, rank, low, high) == stop_of(tallies, rank)
    decreases high - low

    middle = split(low, high)
    counts = counts_below(tallies, middle) else return :needs(middle)
    if counts.sum() < rank {
      low = middle
      below = counts
    } else {
      high = middle
      through = counts
    }
  }

  if low < min_amount { return :beyond(:bottom) }
  if high > amount_limit { return :beyond(:top) }
  :found(Finding { rank, amount: low, below, through })
}

pub fn is_counted(tallies: [Frozen<Tally>], amount: Amount) -> Bool {
  tallies.all(tally => tally.known_below(amount) is not none)
}

// Returns none unless every snapshot's count is known.
pub fn counts_below(tallies: [Frozen<Tally>], amount: Amount) -> List<Count>? {
  claim if result is some(counts) { are_counts_of(tallies, amount, counts) }
  claim if result is some(counts) {
    is_counted(tallies, amount) and counts.sum() == known_total_below(tallies, amount)
  }

  claim if result is none {
    any tally in tallies { tally.known_below(amount) is none }
  }

  var counts = List<Count>()
  for tally in tallies { counts.push(try tally.known_below(amount)) }
  counts
}

const powers_of_ten: List<Int> = List.filled_by(15, exponent => 10.pow(exponent))

// Most claims are tiny beside the limit, so halving the whole range would waste some thirty rounds.
// This finds the sign first, then the number of digits, which takes four, and halves the range
// after that.
fn split(low: Bound, high: Bound) -> Amount {
  require high - low > 1
  claim low < result < high
  claim result >= 0 or high <= 0

  // Some regions' programs only read digits, so 0 has to come before any negative amount.
  if low < 0 < high { return 0 }
  sign = if low < 0 { -1 } else { 1 }
  powers = powers_of_ten.filter(power => low < sign * power < high)
  if powers.get(powers.size / 2) is some(power) { return sign * power }

  // A claim of fifteen digits or more may be beyond the range.
  if low < min_amount { return min_amount }
  if high > amount_limit { return amount_limit }
  (low + high) / 2
}

// The first amount on a search's way that some snapshot has yet to count.
pub spec fn stop_of(tallies: [Frozen<Tally>], rank: Int) -> Amount? {
  stop_between(tallies, rank, min_amount - 1, amount_limit + 1)
}

spec fn stop_between(tallies: [Frozen<Tally>], rank: Int, low: Bound, high: Bound) -> Amount? {
  decreases high - low

  if high - low <= 1 { return none }
  middle = split(low, high)
  if any tally in tallies { tally.known_below(middle) is none } { return middle }
  if known_total_below(tallies, middle) < rank {
    stop_between(tallies, rank, middle, high)
  } else {
    stop_between(tallies, rank, low, middle)
  }
}

spec fn known_total_below(tallies: [Frozen<Tally>], amount: Amount) -> Int {
  tallies.sum(tally => tally.known_below(amount) else 0)
}

pub spec fn know_all_of(later: [Frozen<Tally>], earlier: [Frozen<Tally>]) -> Bool {
  later.size == earlier.size
    and every i in 0..later.size { later[i].knows_all_of(earlier[i].value) }
}

// More answers don't move a search, unless they complete the counts where it had stopped.
pub proof fn search_stays_put(earlier: [Frozen<Tally>], later: [Frozen<Tally>], rank: Int) {
  require know_all_of(later, earlier), later.size <= max_sources

  claim stop_of(later, rank) == stop_of(earlier, rank)
    or (stop_of(earlier, rank) is some(amount) and is_counted(later, amount))

  stays_put_between(earlier, later, rank, min_amount - 1, amount_limit + 1)
}

proof fn stays_put_between(
  earlier: [Frozen<Tally>],
  later: [Frozen<Tally>],
  rank: Int,
  low: Bound,
  high: Bound,
) {
  require know_all_of(later, earlier), later.size <= max_sources
  decreases high - low

  claim stop_between(later, rank, low, high) == stop_between(earlier, rank, low, high)
    or (stop_between(earlier, rank, low, high) is some(amount) and is_counted(later, amount))

  if high - low > 1 {
    middle = split(low, high)
    if is_counted(earlier, middle) {
      prove every i in 0..later.size {
        later[i].known_below(middle) == earlier[i].known_below(middle)
      }

      stays_put_between(earlier, later, rank, middle, high)
      stays_put_between(earlier, later, rank, low, middle)
    }
  }
}

pub spec fn pooled(claims: [List<Int>]) -> [Int] { claims.flat_map(own => own) }

// Any FIND's claims meet this, and a proof needs it before it can sort them.
pub spec fn is_sortable(all: [Int]) -> Bool {
  all.size <= max_sources * max_claims
    and every amount in all { Int.min_value() <= amount <= Int.max_value() }
}

// Whether each of a search's tallies is true of the claims in the same position.
pub spec fn are_true_of(tallies: [Frozen<Tally>], claims: [List<Int>]) -> Bool {
  tallies.size == claims.size <= max_sources
    and every i in 0..claims.size { tallies[i].is_true_of(claims[i]) and is_sortable(claims[i]) }
}

// The harm that must never happen: truthful regions, and an amount that sorting wouldn't give.
pub proof fn agrees_with_sorting(tallies: [Frozen<Tally>], claims: [List<Int>], finding: Finding) {
  require are_true_of(tallies, claims), finding.is_proved_by(tallies)

  spec all = pooled(claims)
  claim 1 <= finding.rank <= all.size and finding.amount == all.sorted()[finding.rank - 1]

  sizes_add_up(tallies, claims)
  counts_add_up(tallies, claims, finding.amount, finding.below)
  counts_add_up(tallies, claims, finding.amount + 1, finding.through)

  // In the sorted list, the claims for exactly this amount lie between those two totals.
  sorting_keeps_counts(all, finding.amount)

  // The second total is the number of claims below the next centime.
  sorting_keeps_counts(all, finding.amount + 1)
  smaller_claims_come_first(all.sorted(), finding.amount)
  smaller_claims_come_first(all.sorted(), finding.amount + 1)
}

// The other harm: truthful regions, and a refusal where sorting gives an amount in the range.
pub proof fn sorting_puts_it_beyond(
  tallies: [Frozen<Tally>],
  claims: [List<Int>],
  rank: Int,
  end: End,
) {
  require are_true_of(tallies, claims), is_proved_beyond(tallies, rank, end)
  require 1 <= rank <= pooled(claims).size

  spec all = pooled(claims)
  claim is_beyond(all.sorted()[rank - 1], end)

  sizes_add_up(tallies, claims)
  prove every counts: List<Count> {
    if are_counts_of(tallies, end.amount, counts) { counts.sum() == count_below(all, end.amount) }
  } by {
    counts_add_up(tallies, claims, end.amount, counts)
  }

  // In the sorted list, that many claims come before the first that's for the end's amount or more.
  sorting_keeps_counts(all, end.amount)
  smaller_claims_come_first(all.sorted(), end.amount)
}

pub proof fn sizes_add_up(tallies: [Frozen<Tally>], claims: [List<Int>]) {
  require are_true_of(tallies, claims)

  claim pooled(claims).size == tallies.sum(it => it.claim_count)
  claim is_sortable(pooled(claims))
}

pub proof fn counts_add_up(
  tallies: [Frozen<Tally>],
  claims: [List<Int>],
  amount: Int,
  counts: [Count],
) {
  require are_true_of(tallies, claims), are_counts_of(tallies, amount, counts)

  claim counts.sum() == count_below(pooled(claims), amount)

  pooling_adds_counts(claims, amount, counts)
}

proof fn pooling_adds_counts(claims: [List<Int>], amount: Int, counts: [Count]) {
  require counts.size == claims.size
  require every i in 0..claims.size { counts[i] == count_below(claims[i], amount) }

  claim counts.sum() == count_below(pooled(claims), amount)

  if claims.size > 0 {
    pooling_adds_counts(claims[..claims.size - 1], amount, counts[..counts.size - 1])
  }
}

proof fn sorting_keeps_counts(claims: [Int], amount: Int) {
  claim count_below(claims.sorted(), amount) == count_below(claims, amount)
}

proof fn smaller_claims_come_first(sorted: [Int], amount: Int) {
  require every j in 0..sorted.size {
    every i in 0..j { sorted[i] <= sorted[j] }
  }

  claim every i in 0..sorted.size { (i < count_below(sorted, amount)) == (sorted[i] < amount) }

  if sorted.size > 0 { smaller_claims_come_first(sorted[..sorted.size - 1], amount) }
}
