// The main rule, from end to end: whatever truthful regions and analysts do, in whatever order, a
// report has what sorting would give. The server doesn't call this code. It calls the survey's real
// methods, so that the proof is about them.
part of survey

import ./figures { are_middle_ranks, is_percentile_rank }
import ./search {
  Finding, agrees_with_sorting, are_true_of, counts_add_up, is_sortable, locate, pooled,
  sizes_add_up, sorting_puts_it_beyond,
}
import ./tally {
  count_below, settled_count_is_true, truth_is_never_refused, truthful_answers_keep_it_true,
}
import ./terms { is_beyond, max_claims }

// A region's records may hold any amounts at all.
pub type Claims = List<Int> where it.size <= max_claims

// The claims that a region really holds when it gives a name and a digest. It may use one name for
// many sets of claims, so long as their digests differ. One that isn't listed has none.
pub type Books = Map<(Holding, SnapshotName, Digest?), Claims>

// A region may answer for any amounts, asked or not, and for a snapshot that's no longer current.
pub type Step =
  | snapshot(Holding, SnapshotName, Digest?)
  | answer(SnapshotId, List<Amount>)
  | open_inquiry(Query)
  | close_inquiry(InquiryId)

// What the survey reported, and the snapshots that it drew on.
pub data Report { sources: List<Frozen<Tally>>, ending: Ending }

pub fn report_after(books: Books, steps: [Step], query: Query) -> Report? {
  claim never fails :contradiction
  claim if succeeds and result is some(report) {
    report.covers(query) and report.is_what_sorting_gives(books, query.targets)
  }

  var state = Survey {}
  for step in steps {
    // This is the heart of the proof: no truthful step makes the survey hold anything false.
    invariant state.is_true_of(books)

    take_truthful_step(edit state, books, step) catch :stale | :full | :busy {}
  }

  report = Report { sources: try query.sources(state.tallies), ending: try state.report(query) }
  proof true_survey_agrees_with_sorting(state, books, query, report)
  report
}

// Whether the report names exactly one snapshot from every region in every portfolio that was asked
// for, in that order, and no other. Each has the name that was insisted on, if any.
spec fn Report.covers(self, query: Query) -> Bool {
  @sources.size == 4 * query.scope.size and every i, source in @sources {
    source.snapshot.holding.portfolio == query.scope[i / 4].portfolio
      and Int(source.snapshot.holding.region) == i % 4
      and (query.scope[i / 4].name is none or query.scope[i / 4].name == source.snapshot.name)
  }
}

// Whether each figure, and each count in it, is the one for the claims of the snapshots that the
// report names. It's refused exactly when a target falls beyond the range.
spec fn Report.is_what_sorting_gives(self, books: Books, targets: [Target]) -> Bool {
  claims = @claims_by_source(books)
  is_refused = any end in End.all {
    any target in targets { falls_beyond(claims, target, end) }
  }

  match @ending {
    :empty => every own in claims { own.is_empty() }
    :figures(named, found) => not is_refused
      and named == @sources
      and found.size == targets.size
      and every i, target in targets { is_figure_of(claims, target, found[i]) }
    :out_of_range(holders) => is_refused
      and holders
        == @sources
          .filter(source => any end in End.all {
            (any target in targets { falls_beyond(claims, target, end) })
              and claims_of(books, source.snapshot).any(amount => is_beyond(amount, end))
          })
          .map(source => source.snapshot.holding)
    else => false
  }
}

// Whether sorting puts the target on a claim beyond this end. Either middle claim will do.
spec fn falls_beyond(claims: [List<Int>], target: Target, end: End) -> Bool {
  all = pooled(claims)
  is_sortable(all) and any i, amount in all.sorted() {
    is_beyond(amount, end) and match target {
      :percentile(percent) => is_percentile_rank(i + 1, percent, all.size)
      :median => i == (all.size - 1) / 2 or i == all.size / 2
      :under(_) => false
    }
  }
}

spec fn Report.claims_by_source(self, books: Books) -> [List<Int>] {
  @sources.map(it => claims_of(books, it.snapshot))
}

spec fn is_figure_of(claims: [List<Int>], target: Target, figure: Figure) -> Bool {
  all = pooled(claims)
  is_sortable(all) and match figure {
    :percentile(percent, finding) => target == :percentile(percent)
      and is_percentile_rank(finding.rank, percent, all.size)
      and is_finding_of(claims, finding)
    :median(mean, lower, upper) => target is :median
      and all.size > 0
      and mean == all.sorted()[(all.size - 1) / 2] + all.sorted()[all.size / 2]
      and are_middle_ranks(lower.rank, upper.rank, all.size)
      and is_finding_of(claims, lower)
      and is_finding_of(claims, upper)
    :under(amount, total_below, below) => target == :under(amount)
      and total_below == count_below(all, amount)
      and below.size == claims.size
      and every i in 0..claims.size { below[i] == count_below(claims[i], amount) }
  }
}

spec fn is_finding_of(claims: [List<Int>], finding: Finding) -> Bool {
  all = pooled(claims)
  is_sortable(all)
    and 1 <= finding.rank <= all.size
    and finding.amount == all.sorted()[finding.rank - 1]
    and finding.below.size == claims.size
    and finding.through.size == claims.size
    and every i in 0..claims.size {
      finding.below[i] == count_below(claims[i], finding.amount)
        and finding.through[i] == count_below(claims[i], finding.amount + 1)
    }
}

fn claims_in(books: Books, holding: Holding, name: SnapshotName, digest: Digest?) -> Claims {
  books.get((holding, name, digest)) else []
}

fn claims_of(books: Books, snapshot: SnapshotId) -> Claims {
  claims_in(books, snapshot.holding, snapshot.name, snapshot.digest)
}

// Whether all that's remembered of each holding is true of that holding's own snapshots.
spec fn Survey.is_true_of(self, books: Books) -> Bool {
  every holding: Holding {
    every own in @snapshots_of(holding) { own.is_true_of(claims_of(books, own.snapshot)) }
  }
}

fn take_truthful_step(edit state: Survey, books: Books, step: Step) {
  proved require state.is_true_of(books)
  claim never fails :contradiction
  claim state.is_true_of(books)

  match step {
    :snapshot(holding, name, digest) => {
      _ = fix_truthfully(edit state, books, holding, name, digest) catch :contradiction { return }
    }
    :answer(snapshot, amounts) => answer_truthfully(edit state, books, snapshot, amounts)
    :open_inquiry(query) => _ = state.open_inquiry(query)
    :close_inquiry(id) => state.close_inquiry(id)
  }
}

fn fix_truthfully(
  edit state: Survey,
  books: Books,
  holding: Holding,
  name: SnapshotName,
  digest: Digest?,
) -> SnapshotId {
  proved require state.is_true_of(books)
  claim state.is_true_of(books)

  // The harm that must never happen: a region is accepted, and then answers for a snapshot that has
  // the counts of other claims than those that it holds.
  claim if succeeds {
    claims_of(books, result) == claims_in(books, holding, name, digest)
      and state.tallies.get(holding) is some(now)
      and now.snapshot == result
      and now.is_true_of(claims_in(books, holding, name, digest))
  }

  // It's only called a contradiction if it has used that name with another digest.
  claim succeeds or fails :full | :contradiction
  claim if fails :contradiction {
    any earlier in (old state).snapshots_of(holding) {
      earlier.snapshot.name == name and earlier.snapshot.digest != digest
    }
  }

  state.fix_snapshot(holding, name, claims_in(books, holding, name, digest).size, digest)
}

fn answer_truthfully(edit state: Survey, books: Books, snapshot: SnapshotId, amounts: [Amount]) {
  proved require state.is_true_of(books)
  claim never fails :contradiction
  claim state.is_true_of(books)

  claims = claims_of(books, snapshot)
  answers = amounts.map(amount => Mark { amount, below: claims.count(it => it < amount) })
  state.answer(snapshot, answers)
}

proof fn true_survey_agrees_with_sorting(
  state: Survey,
  books: Books,
  query: Query,
  report: Report,
) {
  require state.is_true_of(books), query.draws_on(state.tallies, report.sources)
  require follows_from(report.ending, report.sources, query.targets)

  claim report.is_what_sorting_gives(books, query.targets)

  spec targets = query.targets
  spec claims = report.claims_by_source(books)

  // All that follows rests on this: each source is true of the claims of its own name and digest.
  prove are_true_of(report.sources, claims)
  match report.ending {
    :figures(_, found) => {
      prove every i, target in targets {
        is_figure_of(claims, target, found[i])
          and every end: End { not falls_beyond(claims, target, end) }
      } by {
        figure_is_true(report.sources, claims, target, found[i])
      }
    }
    :out_of_range(_) => {
      // The searches ended beyond just those ends where sorting puts a target.
      prove every end: End {
        has_ended_beyond(report.sources, targets, end)
          == any target in targets { falls_beyond(claims, target, end) }
      } by {
        // That needs every target to be narrowed down, as they are before a refusal.
        ends_are_true(report.sources, claims, targets, end)
      }

      prove every end: End {
        every i in 0..claims.size {
          if has_ended_beyond(report.sources, targets, end) {
            report.sources[i].has_counted_beyond(end)
              == claims[i].any(amount => is_beyond(amount, end))
          }
        }
      } by {
        ends_are_true(report.sources, claims, targets, end)
        holder_is_true(report.sources[i].value, claims[i], end)
      }

      filter_same(
        report.sources,
        source => any end in End.all {
          has_ended_beyond(report.sources, targets, end) and source.has_counted_beyond(end)
        },
        source => any end in End.all {
          (any target in targets { falls_beyond(claims, target, end) })
            and claims_of(books, source.snapshot).any(amount => is_beyond(amount, end))
        },
      )
    }
    else => {}
  }
}

proof fn holder_is_true(tally: Tally, claims: [Int], end: End) {
  require tally.is_true_of(claims)

  claim if tally.known_below(end.amount) is not none {
    tally.has_counted_beyond(end) == claims.any(amount => is_beyond(amount, end))
  }
}

proof fn ends_are_true(tallies: [Frozen<Tally>], claims: [List<Int>], targets: [Target], end: End) {
  require are_true_of(tallies, claims), are_narrowed_down(tallies, targets)

  claim has_ended_beyond(tallies, targets, end)
    == any target in targets { falls_beyond(claims, target, end) }
  claim if has_ended_beyond(tallies, targets, end) {
    every own in tallies { own.known_below(end.amount) is not none }
  }

  if Total.of(tallies.sum(it => it.claim_count)) is some(total) {
    prove every target in targets {
      (work_out(tallies, total, target) is :beyond(ends) and ends.has(end))
        == falls_beyond(claims, target, end)
    } by {
      outcome_is_true(tallies, claims, total, target, end)
    }
  }
}

proof fn outcome_is_true(
  tallies: [Frozen<Tally>],
  claims: [List<Int>],
  total: Total,
  target: Target,
  end: End,
) {
  require are_true_of(tallies, claims), total == tallies.sum(it => it.claim_count)
  require work_out(tallies, total, target) is not :needs(_)

  claim (work_out(tallies, total, target) is :beyond(ends) and ends.has(end))
    == falls_beyond(claims, target, end)

  sizes_add_up(tallies, claims)

  spec sorted = pooled(claims).sorted()
  prove every rank in 1..=total {
    locate(tallies, rank) is :needs(_)
      or (locate(tallies, rank) == :beyond(end)) == is_beyond(sorted[rank - 1], end)
  } by {
    match locate(tallies, rank) {
      :found(finding) => agrees_with_sorting(tallies, claims, finding)
      :beyond(passed) => sorting_puts_it_beyond(tallies, claims, rank, passed)
      :needs(_) => {}
    }
  }
}

proof fn figure_is_true(
  tallies: [Frozen<Tally>],
  claims: [List<Int>],
  target: Target,
  figure: Figure,
) {
  require are_true_of(tallies, claims), figure.answers(target, tallies)

  claim is_figure_of(claims, target, figure)
  claim every end: End { not falls_beyond(claims, target, end) }

  sizes_add_up(tallies, claims)

  match figure {
    :percentile(_, finding) => finding_is_true(tallies, claims, finding)
    :median(_, lower, upper) => {
      finding_is_true(tallies, claims, lower)
      finding_is_true(tallies, claims, upper)
    }
    :under(amount, _, below) => counts_add_up(tallies, claims, amount, below)
  }
}

proof fn finding_is_true(tallies: [Frozen<Tally>], claims: [List<Int>], finding: Finding) {
  require are_true_of(tallies, claims), finding.is_proved_by(tallies)

  claim is_finding_of(claims, finding)

  sizes_add_up(tallies, claims)
  agrees_with_sorting(tallies, claims, finding)

  // Each count that's shown was either given or follows from those that were.
  prove every i in 0..claims.size {
    finding.below[i] == count_below(claims[i], finding.amount)
  } by {
    // Either way it's true, since the answers were.
    settled_count_is_true(tallies[i], claims[i], finding.amount, finding.below[i])
  }

  // So was each count through the amount, which is the count below the next centime.
  prove every i in 0..claims.size {
    finding.through[i] == count_below(claims[i], finding.amount + 1)
  }
}
