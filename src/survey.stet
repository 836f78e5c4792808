// What the regions have said, and what analysts are waiting for. This file has that state and its
// rules, and each of the parts does one job with it.
part admission, board, reports, rounds, snapshots, truthful_run, waiting

import ./ending { Ending }
import ./figures { Figure, Target, Total, work_out }
import ./inquiry { Inquiries, Inquiry, InquiryId }
import ./marks { Mark }
import ./query { Query, Snapshots }
import ./refusal { Refusal }
import ./tally { Tally }
import ./terms {
  Amount, Count, Digest, End, Holding, Portfolio, SnapshotId, SnapshotName, max_sources,
}

pub type Survey {
  // A tally can be large, so it's frozen, and a change copies only the one that it edits.
  tallies: Snapshots = Map(),
  replaced: Map<Holding, List<Frozen<Tally>>> = Map(),  // earlier snapshots, with the latest last
  inquiries: Inquiries = Map(),  // what analysts are waiting for
  displaced: Map<InquiryId, List<Holding>> = Map(),  // those that made room, and what they lacked
  last_inquiry_id: Int = 0,
  last_serial: Int = 0,
}
  claim every id, _ in @inquiries { Int(id) <= @last_inquiry_id }
  claim every id, _ in @displaced { Int(id) <= @last_inquiry_id and not @inquiries.has(id) }

  // What's kept of the searches is never out of date.
  claim every _, open in @inquiries { open.is_up_to_date(@tallies) }

  // A tally is only ever kept for the holding that it came from.
  claim every holding, current in @tallies { current.snapshot.holding == holding }
  claim every holding, earlier in @replaced {
    @tallies.has(holding) and earlier.all(it => it.snapshot.holding == holding)
  }

  // A name leads to one tally of a holding's, and not to an older copy of it.
  claim every holding, earlier in @replaced {
    every j in 0..earlier.size {
      earlier[j].snapshot.name != @tallies.get(holding)?.snapshot.name
        and every i in 0..j { earlier[i].snapshot.name != earlier[j].snapshot.name }
    }
  }

  // No serial number is above the last one, which never goes down, so a higher one is new.
  claim every _, current in @tallies { current.snapshot.serial <= @last_serial }
  claim every _, earlier in @replaced { earlier.all(it => it.snapshot.serial <= @last_serial) }
  claim every method { @last_serial >= old @last_serial }

  // Only a region's snapshots and answers change what's known of its claims.
  claim every method except [fix_snapshot, answer] {
    identical(@tallies, old @tallies) and identical(@replaced, old @replaced)
  }
