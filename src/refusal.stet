// Why a request was refused. The client gets "ERR" and the case's name. A FIND that's
// carried out has an `Ending` instead.
pub type Refusal =
  | unknown        // There's no such command.
  | bad            // An argument is missing, malformed or out of range.
  | denied         // The token is wrong, or doesn't allow this command.
  | contradiction  // It can't be true together with what the snapshot said before.
  | full           // The snapshot would have too many counts, or the region too many portfolios.
  | stale          // That snapshot isn't the region's current one, or none has been fixed.
  | unasked        // No question is open on this connection.
  | busy           // Too many targets would be waiting, or memory is short.
