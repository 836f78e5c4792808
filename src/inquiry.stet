// A FIND that's waiting, and how far each of its searches has got.
//
// Searching forty snapshots for hundreds of targets is slow. If every answer repeated that, a FIND
// that's stuck would hold up all the others. So a search is only run again once it can get further.
import ./figures { Target, Total, work_out }
import ./query { Query, Snapshots, Sources }
import ./search { is_counted }
import ./terms { Amount }

pub data Inquiry {
  query: Query,
  stops: List<List<Amount>>,  // for each target, the amounts that it needs counts for
}

// No search begins until there are some claims.
pub fn stops_for(sources: Sources, target: Target) -> List<Amount> {
  claim terminates
  claim never panics

  total = Total.of(sources.sum(it => it.claim_count)) else return []
  if work_out(sources, total, target) is :needs(amounts) { amounts } else { [] }
}

// Whether the stops are those that searching afresh would give.
pub spec fn Inquiry.is_up_to_date(self, current: Snapshots) -> Bool {
  @stops.size == @query.targets.size and every i, target in @query.targets {
    @stops[i] == stops_for(@query.sources(current) else [], target)
  }
}

pub fn Inquiry.new(take query: Query, current: Snapshots) -> Inquiry {
  claim terminates
  claim never panics
  claim result.query == query and result.is_up_to_date(current)

  sources: Sources = query.sources(current) else []
  Inquiry { query, stops: query.targets.map(target => stops_for(sources, target)) }
}

// Catches up with new answers. It mustn't be used once a snapshot has been replaced.
pub fn Inquiry.advance(edit self, current: Snapshots) {
  claim @query == old @query

  sources: Sources = @query.sources(current) else []
  for i, edit amounts in @stops {
    if amounts.any(it => is_counted(sources, it)) {
      amounts = stops_for(sources, @query.targets[i])
    }
  }
}

pub fn Inquiry.amounts(self) -> List<Amount> {
  claim every amount: Amount { result.has(amount) == @stops.any(it => it.has(amount)) }

  @stops.flat_map(amounts => amounts)
}
