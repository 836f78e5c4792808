// Every way that a FIND can end. `talk.ending_of` chooses one, and `protocol.ending_text` words it.
import ./figures { Figure }
import ./query { Sources }
import ./terms { Holding }

// If several apply, the one that's highest in this list wins.
pub type Ending =
  | displaced(List<Holding>)        // It was ended to make room, when it lacked these snapshots.
  | empty                           // None of its snapshots has a claim.
  | out_of_range(List<Holding>)     // These have a claim beyond an end where a target fell.
  | figures(Sources, List<Figure>)  // The result, with a figure for each target.
  | full(List<Holding>)             // These snapshots are full, and owe it a count.
  | busy                            // It would have to wait, and there's no room for its targets.
  | timed_out(List<Holding>)        // These still have no snapshot, or owe it a count.
