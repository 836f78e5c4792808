// Works out what a FIND's targets come to, once the regions have given the counts that they need.
part of survey

// Whether the search for one of `targets` has come out beyond this end of the range.
spec fn has_ended_beyond(tallies: [Frozen<Tally>], targets: [Target], end: End) -> Bool {
  tallies.size <= max_sources
    and Total.of(tallies.sum(it => it.claim_count)) is some(total)
    and any target in targets {
      work_out(tallies, total, target) is :beyond(ends) and ends.has(end)
    }
}

spec fn are_narrowed_down(tallies: [Frozen<Tally>], targets: [Target]) -> Bool {
  tallies.size <= max_sources
    and Total.of(tallies.sum(it => it.claim_count)) is some(total)
    and every target in targets { work_out(tallies, total, target) is not :needs(_) }
}

// Whether this is what the targets come to, by the counts in `sources`.
spec fn follows_from(ending: Ending, sources: [Frozen<Tally>], targets: [Target]) -> Bool {
  sources.size <= max_sources and match ending {
    :empty => every source in sources { source.claim_count == 0 }
    :out_of_range(holders) => are_narrowed_down(sources, targets)
      and (any end in End.all { has_ended_beyond(sources, targets, end) })
      and holders
        == sources
          .filter(source => any end in End.all {
            has_ended_beyond(sources, targets, end) and source.has_counted_beyond(end)
          })
          .map(source => source.snapshot.holding)
    :figures(named, found) => named == sources
      and found.size == targets.size
      and every i, target in targets { found[i].answers(target, sources) }
    else => false
  }
}

// Returns `:empty`, `:out_of_range` or `:figures`, or none until every region has said enough to
// narrow down all of the targets.
pub fn Survey.report(self, query: Query) -> Ending? {
  claim terminates
  claim never panics

  // A report draws on the current snapshot of each of the query's holdings, and on nothing else.
  claim if result is some(ending) {
    query.sources(@tallies) is some(all)
      and query.draws_on(@tallies, all)
      and follows_from(ending, all, query.targets)
  }

  // There's no result exactly when one of those is being waited for.
  claim (result is none) == any holding in query.holdings() { @waits_for(holding, query) }

  // It's empty exactly when all of its snapshots are.
  claim (result is some(:empty))
    == every holding in query.holdings() { query.source(@tallies, holding)?.claim_count == 0 }

  sources = try query.sources(@tallies)
  total = Total.of(sources.sum(it => it.claim_count)) else return :empty
  var settled = List<Figure>(), passed = List<End>()
  for done, target in query.targets {
    invariant every end: End {
      passed.has(end) == has_ended_beyond(sources, query.targets[..done], end)
    }

    invariant if passed.is_empty() {
      settled.size == done and every i in 0..done { settled[i].answers(query.targets[i], sources) }
    }

    match work_out(sources, total, target) {
      :settled(figure) => settled.push(figure)
      :beyond(ends) => passed.extend(ends)
      :needs(amounts) => {
        // A search only stops where one of the query's own holdings owes a count.
        prove any holding in query.holdings() { @owes(holding, amounts[0], query) }
        return none
      }
    }
  }

  if passed.is_empty() { return :figures(sources, settled) }
  holders = sources.filter(source => passed.any(end => source.has_counted_beyond(end)))
  :out_of_range(holders.map(source => source.snapshot.holding))
}
