// A FIND that's waiting, and how far each of its searches has got.
//
// Searching forty snapshots for hundreds of targets is slow. If every answer repeated that, a FIND
// that's stuck would hold up all the others. So a search is only run again once it can get further.
import ./figures { Target, Total, target_stays_put, work_out }
import ./query { Query, Snapshots, Sources }
import ./search { is_counted, know_all_of }
import ./terms { Amount, Holding, Portfolio }

pub data Inquiry {
  query: Query,
  stops: List<List<Amount>>,  // for each target, the amounts that it needs counts for
  is_blocked: Bool,           // whether one of those is owed by a snapshot that's full
  lacks_snapshot: Bool,
}

fn are_blocked(sources: Sources, stops: [List<Amount>]) -> Bool {
  claim result == any own in sources {
    own.counts_left() == 0 and any amount: Amount {
      stops.any(it => it.has(amount)) and own.known_below(amount) is none
    }
  }

  sources.any(own => {
    own.counts_left() == 0 and stops.any(amounts => amounts.any(it => own.known_below(it) is none))
  })
}

// No search begins until there are some claims.
pub fn stops_for(sources: Sources, target: Target) -> List<Amount> {
  claim terminates
  claim never panics

  total = Total.of(sources.sum(it => it.claim_count)) else return []
  if work_out(sources, total, target) is :needs(amounts) { amounts } else { [] }
}

// Whether the stops are those that searching afresh would give.
pub spec fn Inquiry.is_up_to_date(self, current: Snapshots) -> Bool {
  sources: Sources = @query.sources(current) else []
  @stops.size == @query.targets.size
    and (every i, target in @query.targets { @stops[i] == stops_for(sources, target) })
    and @is_blocked == are_blocked(sources, @stops)
    and @lacks_snapshot == (@query.sources(current) is none)
}

pub fn Inquiry.new(take query: Query, current: Snapshots) -> Inquiry {
  claim terminates
  claim never panics
  claim result.query == query and result.is_up_to_date(current)

  sources: Sources = query.sources(current) else []
  stops = query.targets.map(target => stops_for(sources, target))
  Inquiry {
    query,
    stops,
    is_blocked: are_blocked(sources, stops),
    lacks_snapshot: sources.is_empty(),
  }
}

// Whether each search is up to date, or has stopped where all the counts are now in. That's so
// after any answer, but not once a snapshot has been replaced.
pub spec fn Inquiry.can_catch_up(self, current: Snapshots) -> Bool {
  sources: Sources = @query.sources(current) else []
  @stops.size == @query.targets.size and every i, target in @query.targets {
    @stops[i] == stops_for(sources, target) or @stops[i].any(it => is_counted(sources, it))
  }
}

fn Inquiry.advance(edit self, current: Snapshots) {
  proved require @can_catch_up(current)
  claim terminates
  claim never panics
  claim @query == old @query and @is_up_to_date(current)

  sources: Sources = @query.sources(current) else []
  for i, edit amounts in @stops {
    if amounts.any(it => is_counted(sources, it)) {
      amounts = stops_for(sources, @query.targets[i])
    }
  }

  @is_blocked = are_blocked(sources, @stops)
  @lacks_snapshot = sources.is_empty()
}

pub spec fn Inquiry.has_stop(self, amount: Amount) -> Bool { @stops.any(it => it.has(amount)) }

pub fn Inquiry.amounts(self) -> List<Amount> {
  claim every amount: Amount { result.has(amount) == @has_stop(amount) }

  @stops.flat_map(amounts => amounts)
}

pub type InquiryId = distinct Int
pub type Inquiries = Map<InquiryId, Frozen<Inquiry>>

spec fn have_same_queries(now: Inquiries, before: Inquiries) -> Bool {
  every id: InquiryId { now.get(id)?.query == before.get(id)?.query }
}

// A new snapshot can move any search that names its portfolio, so those start again.
pub fn restart_after_snapshot(edit all: Inquiries, current: Snapshots, portfolio: Portfolio) {
  proved require every _, open in all { open.query.names(portfolio) or open.is_up_to_date(current) }
  claim have_same_queries(all, old all)
  claim every _, open in all { open.is_up_to_date(current) }

  for _, edit open in all {
    if open.query.names(portfolio) { open = Frozen.of(Inquiry.new(copy open.query, current)) }
  }
}

pub fn advance_after_answer(edit all: Inquiries, current: Snapshots, portfolio: Portfolio) {
  proved require every _, open in all { open.query.names(portfolio) or open.is_up_to_date(current) }
  proved require every _, open in all { open.can_catch_up(current) }
  claim have_same_queries(all, old all)
  claim every _, open in all { open.is_up_to_date(current) }

  for _, edit open in all {
    invariant every id, other in all {
      if _rest.has(id) { (old all).get(id) == other } else { other.is_up_to_date(current) }
    }

    if open.query.names(portfolio) { open.edit_value(it => it.advance(current)) }
  }
}

pub proof fn other_portfolios_dont_matter(
  open: Inquiry,
  earlier: Snapshots,
  later: Snapshots,
  changed: Holding,
) {
  require open.is_up_to_date(earlier)
  require every other: Holding { other == changed or later.get(other) == earlier.get(other) }

  claim open.query.names(changed.portfolio) or open.is_up_to_date(later)
}

pub proof fn answers_let_it_catch_up(
  open: Inquiry,
  earlier: Snapshots,
  later: Snapshots,
  changed: Holding,
) {
  require open.is_up_to_date(earlier)
  require every other: Holding { other == changed or later.get(other) == earlier.get(other) }
  require earlier.get(changed) is some(before)
    and later.get(changed) is some(now)
    and now.knows_all_of(before.value)

  claim open.can_catch_up(later)

  first: Sources = open.query.sources(earlier) else []
  second: Sources = open.query.sources(later) else []

  // The query has the same snapshots as before, or lacks one both times.
  prove know_all_of(second, first)
  prove every target: Target {
    stops_for(second, target) == stops_for(first, target)
      or stops_for(first, target).any(it => is_counted(second, it))
  } by {
    stops_stay_put(first, second, target)
  }
}

proof fn stops_stay_put(earlier: Sources, later: Sources, target: Target) {
  require know_all_of(later, earlier)

  claim stops_for(later, target) == stops_for(earlier, target)
    or stops_for(earlier, target).any(it => is_counted(later, it))

  if Total.of(earlier.sum(it => it.claim_count)) is some(total) {
    target_stays_put(earlier, later, total, target)
  }
}
