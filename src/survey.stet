// The state that all connections share. A change runs on a draft, so one that's refused leaves the
// state as it was.
import shared_state { SharedState }
import ./refusal { Refusal }
import ./terms { Count, Region, SnapshotName }

pub shared port Shared = SharedState<Survey>

data Snapshot { name: SnapshotName, size: Count }

pub type Survey { snapshots: Map<Region, Snapshot> = Map() }

pub fn new() -> SharedState<Survey> { shared_state.new(Survey {}) }

// Makes this the region's current snapshot. A region that calls in again repeats the same one.
pub fn Survey.fix_snapshot(edit self, region: Region, name: SnapshotName, size: Count) {
  if @snapshots.get(region) is some(current) and current.name == name and current.size != size {
    fail Refusal.contradiction
  }

  @snapshots[region] = Snapshot { name, size }
}
