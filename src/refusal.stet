// Why a request was refused. The client gets "ERR" and the case's name.
pub type Refusal =
  | unknown        // There's no such command.
  | bad            // An argument is missing, malformed or out of range.
  | denied         // The token is wrong, or doesn't allow this command.
  | contradiction  // It can't be true together with the snapshot's earlier counts.
  | full           // The snapshot has given as many counts as the server keeps for one.
  | stale          // The answer is from another snapshot than the region's current one.
  | empty          // No region has any claims, so there's no percentile.
