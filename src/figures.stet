// What an analyst can ask for, and which ranks among the sorted claims or counts that stands for.
import ./search {
  Finding, are_counts_of, counts_below, have_counted_zero, is_counted, know_all_of, locate,
  search_stays_put,
}
import ./tally { Tally }
import ./terms {
  Amount, ClaimAmount, Count, End, amount_limit, max_claims, max_sources, min_amount,
}

pub type Hundredths = Decimal(2)
pub type Percent = Hundredths where 0 <= it <= 100

pub type Target = percentile(Percent) | median | under(ClaimAmount)

// A median may lie halfway between two whole centimes.
pub type HalfCentimes = Int where 2 * min_amount <= it <= 2 * amount_limit

// With an odd number of claims, a median's two middle claims are the same one.
pub type Figure =
  | percentile(Percent, Finding)
  | median(mean: HalfCentimes, lower: Finding, upper: Finding)
  | under(amount: ClaimAmount, total_below: Int, below: List<Count>)  // a count for each tally

// The number of claims in all the snapshots that are searched. With none, there's no percentile.
pub type Total = Int where 1 <= it <= max_sources * max_claims

// Whether `rank` is the first that has at least `percent` of the claims at it or before it.
pub spec fn is_percentile_rank(rank: Int, percent: Percent, total: Int) -> Bool {
  1 <= rank <= total
    and rank * 10_000 >= percent.units * total
    and (rank == 1 or (rank - 1) * 10_000 < percent.units * total)
}

// Whether the two ranks are the same or adjacent, with as many claims before them as after.
pub spec fn are_middle_ranks(lower: Int, upper: Int, total: Int) -> Bool {
  0 <= upper - lower <= 1 and lower - 1 == total - upper
}

// Whether this is the figure that was asked for, with counts that prove it.
pub spec fn Figure.answers(self, target: Target, tallies: [Frozen<Tally>]) -> Bool {
  total = tallies.sum(tally => tally.claim_count)
  match self {
    :percentile(percent, finding) => target == :percentile(percent)
      and is_percentile_rank(finding.rank, percent, total)
      and finding.is_proved_by(tallies)
    :median(mean, lower, upper) => target is :median
      and mean == lower.amount + upper.amount
      and are_middle_ranks(lower.rank, upper.rank, total)
      and lower.is_proved_by(tallies)
      and upper.is_proved_by(tallies)
    :under(amount, total_below, below) => target == :under(amount)
      and are_counts_of(tallies, amount, below)
      and total_below == below.sum()
  }
}

// A figure, the ends of the range that the target fell beyond, or the amounts that the regions have
// to be asked about next.
pub type Outcome = settled(Figure) | beyond(List<End>) | needs(List<Amount>)

pub fn work_out(tallies: [Frozen<Tally>], total: Total, target: Target) -> Outcome {
  proved require tallies.size <= max_sources and total == tallies.sum(tally => tally.claim_count)
  claim terminates
  claim never panics
  claim if result is :settled(figure) { figure.answers(target, tallies) }
  claim if result is :beyond(ends) { not ends.is_empty() }

  // It only stops short for counts that some region has yet to give.
  claim if result is :needs(amounts) {
    1 <= amounts.size <= 2 and every amount in amounts {
      any tally in tallies { tally.known_below(amount) is none }
    }
  }

  claim if result is :needs(amounts) and amounts.any(it => it < 0) { have_counted_zero(tallies) }

  // An amount takes no search. It only needs its own counts, and those at 0 if it's negative.
  claim if target is :under(amount) {
    result is :settled(_) or result == :needs([amount]) or (amount < 0 and result == :needs([0]))
  }

  match target {
    :percentile(percent) => match locate(tallies, percentile_rank(percent, total)) {
      :found(finding) => :settled(:percentile(percent, finding))
      :beyond(end) => :beyond([end])
      :needs(amount) => :needs([amount])
    }
    :median => match (locate(tallies, (total + 1) / 2), locate(tallies, total / 2 + 1)) {
      (:found(lower), :found(upper)) => :settled(:median(lower.amount + upper.amount, lower, upper))
      (:needs(first), :needs(second)) => :needs([first, second])
      (:needs(amount), _) | (_, :needs(amount)) => :needs([amount])
      (:beyond(first), :beyond(second)) => :beyond([first, second])
      (:beyond(end), _) | (_, :beyond(end)) => :beyond([end])
    }
    :under(amount) => count_under(tallies, amount)
  }
}

fn count_under(tallies: [Frozen<Tally>], amount: ClaimAmount) -> Outcome {
  // Some regions' programs only read digits, so 0 comes first, as it does in a search. For a
  // snapshot with no claim below 0, that settles every negative amount too.
  if amount < 0 and not is_counted(tallies, 0) { return :needs([0]) }
  below = counts_below(tallies, amount) else return :needs([amount])
  :settled(:under(amount, below.sum(), below))
}

fn percentile_rank(percent: Percent, total: Total) -> Int {
  claim is_percentile_rank(result, percent, total)

  max((percent.units * total).ceil_div(10_000), 1)
}

pub proof fn target_stays_put(
  earlier: [Frozen<Tally>],
  later: [Frozen<Tally>],
  total: Total,
  target: Target,
) {
  require know_all_of(later, earlier), later.size <= max_sources
  require total == earlier.sum(it => it.claim_count), total == later.sum(it => it.claim_count)

  claim if work_out(earlier, total, target) is :needs(amounts) {
    work_out(later, total, target) == :needs(amounts) or amounts.any(it => is_counted(later, it))
  } else {
    work_out(later, total, target) is not :needs(_)
  }

  match target {
    :percentile(percent) => search_stays_put(earlier, later, percentile_rank(percent, total))
    :median => {
      search_stays_put(earlier, later, (total + 1) / 2)
      search_stays_put(earlier, later, total / 2 + 1)
    }
    :under(_) => {}
  }
}
