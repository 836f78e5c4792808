// A FIND that's waiting, and how far each of its searches has got.
//
// Searching forty snapshots for hundreds of targets is slow. If every answer repeated that, a FIND
// that's stuck would hold up all the others. So a search is only run again once it can get further.
import ./figures { Target, Total, target_stays_put, work_out }
import ./query { Query, Snapshots, Sources }
import ./search { is_counted, know_all_of }
import ./terms { Amount, Holding, Portfolio }

pub data Inquiry {
  query: Query,
  searches: Searches?,  // none while the query lacks a snapshot, since no search can begin then
}

// How far a query's searches have got, by the counts that its sources have given.
pub data Searches {
  stops: List<List<Amount>>,  // for each target, the amounts that it needs counts for
  is_blocked: Bool,           // whether one of those is owed by a snapshot that's full
}

// ## The searches

fn are_blocked(sources: Sources, stops: [List<Amount>]) -> Bool {
  claim result == any own in sources {
    own.counts_left() == 0 and any amount: Amount {
      stops.any(it => it.has(amount)) and own.known_below(amount) is none
    }
  }

  sources.any(own => {
    own.counts_left() == 0 and stops.any(amounts => amounts.any(it => own.known_below(it) is none))
  })
}

// No search begins until there are some claims.
pub fn stops_for(sources: Sources, target: Target) -> List<Amount> {
  claim terminates
  claim never panics

  total = Total.of(sources.sum(it => it.claim_count)) else return []
  if work_out(sources, total, target) is :needs(amounts) { amounts } else { [] }
}

// Whether the stops are those that searching afresh would give.
spec fn Searches.are_up_to_date(self, sources: Sources, targets: [Target]) -> Bool {
  @stops.size == targets.size
    and (every i, target in targets { @stops[i] == stops_for(sources, target) })
    and @is_blocked == are_blocked(sources, @stops)
}

fn Searches.new(sources: Sources, targets: [Target]) -> Searches {
  claim terminates
  claim never panics
  claim result.are_up_to_date(sources, targets)

  stops = targets.map(target => stops_for(sources, target))
  Searches { stops, is_blocked: are_blocked(sources, stops) }
}

// Whether each search is up to date, or has stopped where all the counts are now in.
spec fn Searches.can_catch_up(self, sources: Sources, targets: [Target]) -> Bool {
  @stops.size == targets.size and every i, target in targets {
    @stops[i] == stops_for(sources, target) or @stops[i].any(it => is_counted(sources, it))
  }
}

fn Searches.advance(edit self, sources: Sources, targets: [Target]) {
  proved require @can_catch_up(sources, targets)
  claim terminates
  claim never panics
  claim @are_up_to_date(sources, targets)

  for i, edit amounts in @stops {
    if amounts.any(it => is_counted(sources, it)) { amounts = stops_for(sources, targets[i]) }
  }

  @is_blocked = are_blocked(sources, @stops)
}

// ## One inquiry

pub spec fn Inquiry.is_up_to_date(self, current: Snapshots) -> Bool {
  sources = @query.sources(current) else return @searches is none
  @searches is some(kept) and kept.are_up_to_date(sources, @query.targets)
}

pub fn Inquiry.new(take query: Query, current: Snapshots) -> Inquiry {
  claim terminates
  claim never panics
  claim result.query == query and result.is_up_to_date(current)

  searches = query.sources(current).map(sources => Searches.new(sources, query.targets))
  Inquiry { query, searches }
}

// This holds after any answer, but not once a snapshot has been fixed.
pub spec fn Inquiry.can_catch_up(self, current: Snapshots) -> Bool {
  sources = @query.sources(current) else return @searches is none
  @searches is some(kept) and kept.can_catch_up(sources, @query.targets)
}

fn Inquiry.advance(edit self, current: Snapshots) {
  proved require @can_catch_up(current)
  claim terminates
  claim never panics
  claim @query == old @query and @is_up_to_date(current)

  sources = @query.sources(current) else return
  if edit @searches is some(kept) { kept.advance(sources, @query.targets) }
}

pub fn Inquiry.lacks_snapshot(self) -> Bool { @searches is none }

pub spec fn Inquiry.has_stop(self, amount: Amount) -> Bool {
  @searches is some(kept) and kept.stops.any(it => it.has(amount))
}

// Returns the amounts that its searches need counts for.
pub fn Inquiry.amounts(self) -> List<Amount> {
  claim every amount: Amount { result.has(amount) == @has_stop(amount) }

  kept = @searches else return []  // It asks for nothing until it has all of its snapshots.
  kept.stops.flat_map(amounts => amounts)
}

// ## All the inquiries

pub type InquiryId = distinct Int
pub type Inquiries = Map<InquiryId, Frozen<Inquiry>>

spec fn have_same_queries(now: Inquiries, before: Inquiries) -> Bool {
  every id: InquiryId { now.get(id)?.query == before.get(id)?.query }
}

// A new snapshot can move any search that names its portfolio, so those start again.
pub fn restart_after_snapshot(edit all: Inquiries, current: Snapshots, portfolio: Portfolio) {
  proved require every _, open in all { open.query.names(portfolio) or open.is_up_to_date(current) }
  claim have_same_queries(all, old all)
  claim every _, open in all { open.is_up_to_date(current) }

  for _, edit open in all {
    if open.query.names(portfolio) { open = Frozen.of(Inquiry.new(copy open.query, current)) }
  }
}

pub fn advance_after_answer(edit all: Inquiries, current: Snapshots, portfolio: Portfolio) {
  proved require every _, open in all { open.query.names(portfolio) or open.is_up_to_date(current) }
  proved require every _, open in all { open.can_catch_up(current) }
  claim have_same_queries(all, old all)
  claim every _, open in all { open.is_up_to_date(current) }

  for _, edit open in all {
    invariant every id, other in all {
      if _rest.has(id) { (old all).get(id) == other } else { other.is_up_to_date(current) }
    }

    if open.query.names(portfolio) { open.edit_value(it => it.advance(current)) }
  }
}

pub proof fn other_portfolios_dont_matter(
  open: Inquiry,
  earlier: Snapshots,
  later: Snapshots,
  changed: Holding,
) {
  require open.is_up_to_date(earlier)
  require every other: Holding { other == changed or later.get(other) == earlier.get(other) }

  claim open.query.names(changed.portfolio) or open.is_up_to_date(later)
}

pub proof fn answers_let_it_catch_up(
  open: Inquiry,
  earlier: Snapshots,
  later: Snapshots,
  changed: Holding,
) {
  require open.is_up_to_date(earlier)
  require every other: Holding { other == changed or later.get(other) == earlier.get(other) }
  require earlier.get(changed) is some(before)
    and later.get(changed) is some(now)
    and now.knows_all_of(before.value)

  claim open.can_catch_up(later)

  // The query has the same snapshots as before, or lacks one both times.
  if open.query.sources(earlier) is some(first) and open.query.sources(later) is some(second) {
    prove know_all_of(second, first)
    prove every target: Target {
      stops_for(second, target) == stops_for(first, target)
        or stops_for(first, target).any(it => is_counted(second, it))
    } by {
      stops_stay_put(first, second, target)
    }
  }
}

proof fn stops_stay_put(earlier: Sources, later: Sources, target: Target) {
  require know_all_of(later, earlier)

  claim stops_for(later, target) == stops_for(earlier, target)
    or stops_for(earlier, target).any(it => is_counted(later, it))

  if Total.of(earlier.sum(it => it.claim_count)) is some(total) {
    target_stays_put(earlier, later, total, target)
  }
}
