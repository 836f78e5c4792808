// Decides which FINDs may wait, and which are ended to make room for another's targets.
part of survey

// This also bounds the work of choosing a round's questions, and the length of its lines.
const max_open_targets = 1_000

spec fn Survey.lacks_snapshot(self, query: Query) -> Bool { query.sources(@tallies) is none }

pub fn Survey.open_inquiry(edit self, query: Query) -> InquiryId {
  // One analyst's inquiry never takes the place of another's.
  claim if succeeds {
    not (old @inquiries).has(result) and @inquiries.get(result)?.query == query
  }

  // It only ever ends those that lack a snapshot, and only if it's accepted.
  claim every id, wanted in old @inquiries {
    @inquiries.get(id) == wanted or (not @inquiries.has(id) and @lacks_snapshot(wanted.query))
  }

  claim if fails { identical(self, old self) }
  claim if (old self).open_targets() + query.targets.size <= 1_000 {
    every id, _ in old @inquiries { @inquiries.has(id) }
  }

  // The oldest go first, and each is left what its ERR missing would have named.
  claim every id, wanted in old @inquiries {
    if not @inquiries.has(id) {
      @displaced.get(id)
          == wanted.query.holdings().filter(it => wanted.query.source(@tallies, it) is none)
        and every other, open in @inquiries {
          Int(id) < Int(other) or not @lacks_snapshot(open.query)
        }
    }
  }

  // The harm that must never happen: FINDs that lack a snapshot lock out one that doesn't. That's
  // refused exactly when there'd be over 1,000 targets in those that have all their snapshots.
  spec waiting = (old @inquiries).values()
  claim if not @lacks_snapshot(query) {
    fails
      == (waiting.sum(it => if @lacks_snapshot(it.query) { 0 } else { it.query.targets.size })
          + query.targets.size
        > 1_000)
  }

  // One that lacks a snapshot is refused exactly when there'd be over 1,000 targets in all.
  claim if @lacks_snapshot(query) {
    fails == (waiting.sum(it => it.query.targets.size) + query.targets.size > 1_000)
  }

  claim if succeeds { @open_targets() <= 1_000 }
  claim succeeds or fails :busy

  // What each inquiry keeps about lacking a snapshot is up to date, so `make_room` can go by it.
  proof sum_same(
    waiting,
    it => if @lacks_snapshot(it.query) { 0 } else { it.query.targets.size },
    it => if it.lacks_snapshot() { 0 } else { it.query.targets.size },
  )

  if @open_targets() + query.targets.size > max_open_targets {
    if query.sources(@tallies) is none { fail Refusal.busy }
    @make_room(query.targets.size)
  }

  @last_inquiry_id += 1
  id = InquiryId(@last_inquiry_id)
  @inquiries[id] = Frozen.of(Inquiry.new(query, @tallies))
  id
}

fn Survey.open_targets(self) -> Int { @inquiries.values().sum(it => it.query.targets.size) }

// Ends inquiries that lack a snapshot, oldest first, until `count` more targets fit.
fn Survey.make_room(edit self, count: Size) {
  staying =
    @inquiries.values().sum(it => if it.lacks_snapshot() { 0 } else { it.query.targets.size })
  if staying + count > max_open_targets { fail Refusal.busy }
  while @open_targets() + count > max_open_targets {
    // Each inquiry is either as it was, or lacked a snapshot and has been left the list of those.
    invariant every id, wanted in old @inquiries {
      @inquiries.get(id) == wanted
        or (not @inquiries.has(id)
          and wanted.lacks_snapshot()
          and @displaced.get(id)
            == wanted.query.holdings().filter(it => wanted.query.source(@tallies, it) is none))
    }

    // Those that have gone are older than any that's left and lacks a snapshot.
    invariant every id, _ in old @inquiries {
      @inquiries.has(id)
        or every other, open in @inquiries { Int(id) < Int(other) or not open.lacks_snapshot() }
    }

    @displace_oldest()
  }
}

fn Survey.displace_oldest(edit self) {
  lacking = @inquiries.filter_map((id, open) => if open.lacks_snapshot() { some(id) } else { none })
  oldest = lacking.min_by(id => Int(id)) else panic("those that stay leave enough room")
  ended = @inquiries.swap_remove(oldest) else panic("it was just found")

  // The snapshots may arrive before its analyst is told, and then nobody would be at fault.
  @displaced[oldest] = ended.query.lacking(@tallies)
}

// If the inquiry was ended to make room, returns the holdings that it lacked then.
pub fn Survey.lacked_when_displaced(self, id: InquiryId) -> List<Holding>? { @displaced.get(id) }

pub fn Survey.close_inquiry(edit self, id: InquiryId) {
  claim not @inquiries.has(id) and not @displaced.has(id)
  claim every other: InquiryId {
    other == id or @inquiries.get(other) == (old @inquiries).get(other)
  }

  @inquiries.swap_remove(id)
  @displaced.swap_remove(id)
}
