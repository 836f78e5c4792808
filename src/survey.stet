// The state that all connections share. A change runs on a draft, so one that's refused leaves the
// state as it was.
import shared_state { SharedState }
import ./refusal { Refusal }
import ./tally { Tally }
import ./terms { Count, Region, SnapshotName }

pub shared port Shared = SharedState<Survey>

// A tally can be large, so it's frozen, and a change copies only the one that it edits.
pub type Survey { tallies: Map<Region, Frozen<Tally>> = Map() }

pub fn new() -> SharedState<Survey> { shared_state.new(Survey {}) }

// Makes this the region's current snapshot. A region that calls in again repeats the same one.
pub fn Survey.fix_snapshot(edit self, region: Region, name: SnapshotName, size: Count) {
  if @tallies.get(region) is some(current) and current.snapshot == name {
    if current.claim_count != size { fail Refusal.contradiction }
    return
  }

  @tallies[region] = Frozen.of(Tally.new(name, size))
}
