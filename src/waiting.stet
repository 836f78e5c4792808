// Works out which snapshots and counts a FIND is waiting for, and whether they can still come.
part of survey

// Whether the search for one of the targets has stopped at `amount`. No search begins until the
// query has all of its snapshots, and there are some claims.
spec fn Survey.has_stopped_at(self, amount: Amount, query: Query) -> Bool {
  query.sources(@tallies) is some(all)
    and Total.of(all.sum(it => it.claim_count)) is some(total)
    and any target in query.targets {
      work_out(all, total, target) is :needs(next) and next.has(amount)
    }
}

spec fn Survey.has_yet_to_count(self, holding: Holding, amount: Amount) -> Bool {
  @tallies.get(holding) is some(own) and own.known_below(amount) is none
}

spec fn Survey.owes(self, holding: Holding, amount: Amount, query: Query) -> Bool {
  query.holdings().has(holding)
    and @has_stopped_at(amount, query)
    and @has_yet_to_count(holding, amount)
}

spec fn Survey.owes_a_count(self, holding: Holding, query: Query) -> Bool {
  any amount: Amount { @owes(holding, amount, query) }
}

spec fn Survey.waits_for(self, holding: Holding, query: Query) -> Bool {
  query.source(@tallies, holding) is none or @owes_a_count(holding, query)
}

// Whether the query needs another count from this holding, whose snapshot is full.
spec fn Survey.is_blocked_by(self, holding: Holding, query: Query) -> Bool {
  @tallies.get(holding) is some(own)
    and own.marks().size == 500_000
    and @owes_a_count(holding, query)
}

fn Survey.uncounted_by(self, holding: Holding, amounts: [Amount]) -> List<Amount> {
  claim every amount: Amount {
    result.has(amount) == (amounts.has(amount) and @has_yet_to_count(holding, amount))
  }

  own = @tallies.get(holding) else return []  // Only a snapshot can owe a count.
  amounts.filter(amount => own.known_below(amount) is none)
}

// Returns the holdings that owe the query a count. None does while it lacks a snapshot.
fn Survey.owing(self, query: Query) -> List<Holding> {
  claim terminates
  claim never panics
  claim result == query.holdings().filter(holding => @owes_a_count(holding, query))

  fresh = Inquiry.new(query, @tallies)
  proof kept_stops_are_true(self, fresh)
  amounts = fresh.amounts()
  proof filter_same(
    query.holdings(),
    holding => not @uncounted_by(holding, amounts).is_empty(),
    holding => @owes_a_count(holding, query),
  )

  query.holdings().filter(holding => not @uncounted_by(holding, amounts).is_empty())
}

// Returns the holdings that the query is waiting for.
pub fn Survey.missing(self, query: Query) -> List<Holding> {
  claim terminates
  claim never panics
  claim result == query.holdings().filter(holding => @waits_for(holding, query))

  lacking = query.lacking(@tallies)
  if lacking.is_empty() { @owing(query) } else { lacking }
}

// Returns the holdings whose snapshots are full, and owe the query a count.
pub fn Survey.full(self, query: Query) -> List<Holding> {
  claim terminates
  claim never panics
  claim result == query.holdings().filter(holding => @is_blocked_by(holding, query))

  // This nearly always saves a search.
  if not query.holdings().any(holding => @is_full(holding)) { return [] }
  proof filter_twice(
    query.holdings(),
    holding => @owes_a_count(holding, query),
    holding => @is_full(holding),
    holding => @is_blocked_by(holding, query),
  )

  @owing(query).filter(holding => @is_full(holding))
}

fn Survey.is_full(self, holding: Holding) -> Bool {
  @tallies.get(holding) is some(own) and own.counts_left() == 0
}

// Whether the inquiry has no report yet, and needs nothing from a full snapshot. Every change wakes
// every analyst, so this runs no search.
pub fn Survey.is_waiting(self, id: InquiryId) -> Bool {
  claim work_out never called
  claim result
    == (@inquiries.get(id) is some(open)
      and (any holding in open.query.holdings() { @waits_for(holding, open.query) })
      and not any holding in open.query.holdings() { @is_blocked_by(holding, open.query) })

  open = @inquiries.get(id) else return false
  proof kept_stops_are_true(self, open.value)
  proof stopped_inquiry_waits(self, id)
  proof kept_block_is_true(self, open.value)
  searches = open.searches else return true  // It's waiting for a snapshot.
  not searches.is_blocked and searches.stops.any(it => not it.is_empty())
}

proof fn filter_twice<T: Exact>(
  items: [T],
  first: fn(T) -> Bool,
  second: fn(T) -> Bool,
  both: fn(T) -> Bool,
) {
  require every item in items { both(item) == (first(item) and second(item)) }

  claim identical(items.filter(first).filter(second), items.filter(both))

  if items.size > 0 { filter_twice(items[..items.size - 1], first, second, both) }
}

proof fn kept_stops_are_true(state: Survey, open: Inquiry) {
  require open.is_up_to_date(state.tallies)

  claim every amount: Amount {
    open.has_stop(amount) == state.has_stopped_at(amount, open.query)
  }
}

proof fn kept_block_is_true(state: Survey, open: Inquiry) {
  require open.is_up_to_date(state.tallies)

  claim (open.searches is some(kept) and kept.is_blocked)
    == any holding in open.query.holdings() { state.is_blocked_by(holding, open.query) }

  kept_stops_are_true(state, open)
  if open.query.sources(state.tallies) is some(sources) {
    prove every i, holding in open.query.holdings() {
      state.is_blocked_by(holding, open.query)
        == (sources[i].counts_left() == 0 and any amount: Amount {
          open.has_stop(amount) and sources[i].known_below(amount) is none
        })
    }
  }
}

proof fn stopped_inquiry_waits(state: Survey, id: InquiryId) {
  claim if state.inquiries.get(id) is some(open)
      and open.searches is some(kept)
      and kept.stops.any(it => not it.is_empty()) {
    any holding in open.query.holdings() { state.waits_for(holding, open.query) }
  }

  if state.inquiries.get(id) is some(open)
      and open.searches is some(kept)
      and kept.stops.first_where(it => not it.is_empty()) is some(amounts) {
    kept_stops_are_true(state, open.value)
    prove open.has_stop(amounts[0])
    prove any holding in open.query.holdings() { state.owes(holding, amounts[0], open.query) }
  }
}

// The harm that must never happen: an analyst waits, and nobody has anything to do. While an open
// inquiry has no result, some holding is named as missing, and each that's named has no snapshot
// for it or has a question, whatever other inquiries are waiting for. Once it has a result, none is
// named.
pub proof fn search_never_stalls(state: Survey, id: InquiryId, query: Query) {
  require state.inquiries.get(id)?.query == query

  claim (state.report(query) is none) == (state.missing(query).size > 0)
  claim every holding in state.missing(query) {
    query.source(state.tallies, holding) is none
      or (state.next_round().get(holding) is some(amounts) and amounts.size > 0)
  }

  prove every holding: Holding {
    every amount: Amount {
      if state.owes(holding, amount, query) { asks(state.next_round(), holding, amount) }
    }
  }

  prove every holding in state.missing(query) { state.waits_for(holding, query) }
  prove every holding: Holding {
    if state.owes_a_count(holding, query) {
      state.next_round().get(holding) is some(amounts) and amounts.size > 0
    }
  }
}

// Nor is an analyst kept waiting for a snapshot that has given all of its counts.
pub proof fn full_snapshot_is_never_waited_for(state: Survey, id: InquiryId, query: Query) {
  require state.inquiries.get(id)?.query == query

  claim every holding in state.missing(query) {
    if state.is_waiting(id) and query.source(state.tallies, holding) is some(own) {
      own.marks().size < 500_000
    }
  }

  prove every holding in state.missing(query) {
    query.holdings().has(holding) and state.waits_for(holding, query)
  }
}
