// Remembers each region's snapshots, and the answers that they've given.
part of survey

const max_replaced = 10     // for each holding
const max_portfolios = 100  // for each region

spec fn Survey.replaced_of(self, holding: Holding) -> [Frozen<Tally>] {
  if @replaced.get(holding) is some(earlier) { earlier } else { [] }
}

// All that's remembered of one holding, from the oldest snapshot to the current one.
spec fn Survey.snapshots_of(self, holding: Holding) -> [Frozen<Tally>] {
  if @tallies.get(holding) is some(current) {
    @replaced_of(holding) + [current]
  } else {
    @replaced_of(holding)
  }
}

// The holding's tallies that are still kept, ending with its current one.
fn Survey.history(self, holding: Holding) -> List<Frozen<Tally>> {
  claim result == @snapshots_of(holding)

  earlier: List<Frozen<Tally>> = @replaced.get(holding) else []
  if @tallies.get(holding) is some(current) { earlier + [current] } else { earlier }
}

// Whether the region already uses this portfolio, or may use one more.
fn Survey.may_use_portfolio(self, holding: Holding) -> Bool {
  @tallies.has(holding) or @tallies.keys().count(it => it.region == holding.region) < max_portfolios
}

// Makes this the holding's current snapshot. If the region has fixed it before, as when it calls in
// again or goes back to an earlier one, it's held to what it said then.
pub fn Survey.fix_snapshot(
  edit self,
  holding: Holding,
  name: SnapshotName,
  size: Count,
  digest: Digest? = none,
) -> SnapshotId {
  spec before = (old self).snapshots_of(holding)
  spec used = (old @tallies).keys().count(it => it.region == holding.region)

  claim (fails :full) == (not (old @tallies).has(holding) and used >= 100)
  claim (fails :contradiction) == any earlier in before {
    earlier.snapshot.name == name
      and (earlier.claim_count != size or earlier.snapshot.digest != digest)
  }

  claim succeeds or fails :full | :contradiction
  claim if fails { identical(self, old self) }

  // It has all of its own earlier answers, and none from another snapshot or another holding.
  claim if succeeds {
    @tallies.get(holding) is some(now)
      and now.snapshot == result
      and result.holding == holding
      and result.name == name
      and result.digest == digest
      and now.claim_count == size
      and (every earlier in before { earlier.snapshot.name != name or now == earlier })
      and (before.has(now) or (now.marks().is_empty() and result.serial > old @last_serial))
  }

  // The holding's ten latest other snapshots are remembered as they were.
  claim if succeeds {
    @replaced_of(holding) == before.filter(it => it.snapshot.name != name).last_items(10)
  }

  // Nothing changes for another region, or in another portfolio.
  claim every other: Holding {
    other == holding or @tallies.get(other) == (old @tallies).get(other)
  }

  claim every other: Holding {
    other == holding or @replaced_of(other) == (old self).replaced_of(other)
  }

  if not @may_use_portfolio(holding) { fail Refusal.full }
  kept = @history(holding)
  fresh = SnapshotId { holding, name, digest, serial: @last_serial + 1 }
  current = kept.first_where(it => it.snapshot.name == name) else Frozen.of(Tally.new(fresh, size))
  if current.claim_count != size or current.snapshot.digest != digest { fail Refusal.contradiction }
  others = kept.filter(it => it.snapshot.name != name)
  @last_serial = fresh.serial
  @replaced[holding] = copy others.last_items(max_replaced)
  @tallies[holding] = current
  prove every _, open in @inquiries {
    open.query.names(holding.portfolio) or open.is_up_to_date(@tallies)
  } by {
    inquiry.other_portfolios_dont_matter(open.value, old @tallies, @tallies, holding)
  }

  inquiry.restart_after_snapshot(edit @inquiries, @tallies, holding.portfolio)
  current.snapshot
}

// Takes all of the answers, or none of them.
pub fn Survey.answer(edit self, snapshot: SnapshotId, answers: [Mark]) {
  spec holding = snapshot.holding

  // Answers only ever go to the snapshot that they name, and only if they agree with its others.
  claim if succeeds {
    (old @tallies).get(holding) is some(before)
      and before.snapshot == snapshot
      and not before.is_contradicted_by(answers)
      and @tallies.get(holding) is some(now)
      and now.adds_to(before.value, answers)
  }

  // A region is told the true reason, since each one calls for something different.
  claim (fails :stale) == ((old @tallies).get(holding)?.snapshot != snapshot)
  claim if fails :contradiction {
    (old @tallies).get(holding) is some(before) and before.is_contradicted_by(answers)
  }

  // Any other answers are accepted, so long as they fit.
  claim if (old @tallies).get(holding) is some(before) and before.snapshot == snapshot {
    succeeds
      or before.is_contradicted_by(answers)
      or before.marks().size + answers.size > tally.max_marks
  }

  claim if fails { identical(self, old self) }
  claim every other: Holding {
    other == holding or @tallies.get(other) == (old @tallies).get(other)
  }

  claim identical(@replaced, old @replaced)

  current = @tallies.get(snapshot.holding) else fail Refusal.stale
  if current.snapshot != snapshot { fail Refusal.stale }
  next = current.with_answers(answers)
  proof tally.answers_keep_known_counts(current.value, next, answers)
  @tallies[snapshot.holding] = Frozen.of(next)
  prove every _, open in @inquiries {
    open.query.names(holding.portfolio) or open.is_up_to_date(@tallies)
  } by {
    inquiry.other_portfolios_dont_matter(open.value, old @tallies, @tallies, holding)
  }

  prove every _, open in @inquiries { open.can_catch_up(@tallies) } by {
    inquiry.answers_let_it_catch_up(open.value, old @tallies, @tallies, holding)
  }

  inquiry.advance_after_answer(edit @inquiries, @tallies, snapshot.holding.portfolio)
}

// Returns every current snapshot, by portfolio and then by region.
pub fn Survey.current_snapshots(self) -> List<Frozen<Tally>> {
  @tallies.values()
    .sorted_by(it => (it.snapshot.holding.portfolio[..], Int(it.snapshot.holding.region)))
}
