// Handles one connection: it signs the caller in, and then sends one reply for each line.
import net
import tasks
import server/config
import server/listener
import ./callers { Caller, Callers }
import ./ending { Ending }
import ./inquiry { InquiryId }
import ./marks { Mark }
import ./protocol { Request, Wording }
import ./query { Query }
import ./refusal { Refusal }
import ./survey { Board, Survey }
import ./terms { Amount, Count, Digest, Holding, SnapshotId, SnapshotName }

const max_hello_size = 1 << 10
const max_line_size = 32 << 10
const question_wait = 30s
const result_wait = 60s

pub const options: listener.Options = listener.Options {
  request_read_timeout: 30s,
  shutdown_timeout: 4s,
  files_per_connection: 0,
  memory_per_connection: 256 << 10,
}

// What a region has said and been asked on this connection. An old process of a region may still be
// connected when a new one fixes another snapshot, so each connection speaks only for its own.
type Session { snapshot: SnapshotId? = none, asked: List<Amount> = [] }

pub fn handle_connection(edit connection: listener.Connection, known: Callers) {
  // Only a region speaks for itself or is asked its questions, and only an analyst gets results.
  claim Callers.identify.calls.size <= 1
  claim before Survey.fix_snapshot(_, holding, _, _, _) { signed_in_as(:region(holding.region)) }
  claim before Survey.answer(_, snapshot, _) { signed_in_as(:region(snapshot.holding.region)) }
  claim before Board.questions(_, snapshot) { signed_in_as(:region(snapshot.holding.region)) }
  claim before Survey.open_inquiry(_, _) { signed_in_as(:analyst) }
  claim before Survey.report(_, _) { signed_in_as(:analyst) }
  claim before Survey.missing(_, _) { signed_in_as(:analyst) }
  claim before Survey.full(_, _) { signed_in_as(:analyst) }
  claim before Survey.lacked_when_displaced(_, _) { signed_in_as(:analyst) }
  claim before Survey.current_snapshots(_) { signed_in_as(:analyst) }

  // Only a whole line is taken as a request, and never the start of one that was cut short.
  claim before protocol.parse(line) {
    last listener.Connection.read_line returned bytes and line == bytes.utf8_lossy()
  }

  claim before protocol.parse_hello(line) {
    last listener.Connection.read_line returned bytes and line == bytes.utf8_lossy()
  }

  // The token that's checked is the one that the caller gave.
  claim before Callers.identify(_, _, _, token) {
    last protocol.parse_hello returned some(hello) and token == hello.token
  }

  // What's carried out is just what the latest line asked for.
  claim before Session.fix_snapshot(_, holding, name, size, digest) {
    last protocol.parse returned :snapshot(named, given, portfolio, word)
      and named == name
      and given == size
      and portfolio == holding.portfolio
      and word == digest
  }

  claim before Session.take_answer(_, name, counts) {
    last protocol.parse returned :answer(named, given) and named == name and given == counts
  }

  claim before find(_, query, wording) {
    last protocol.parse returned :find(wanted, worded) and wanted == query and worded == wording
  }

  caller = sign_in(edit connection, known) else return connection.send("ERR denied\n")
  connection.send("OK\n")
  connection.idle_timeout = 10m  // A region may be slow to count.
  var session = Session {}
  loop {
    invariant if session.snapshot is some(own) { caller == :region(own.holding.region) }

    connection.mark_idle()  // A shutdown doesn't wait for a connection that is between requests.
    line = connection.read_line(max_line_size).utf8_lossy()
    reply = respond(
      edit connection,
      edit session,
      caller,
      protocol.parse(line),
    ) catch Refusal(reason) {
      // The client may be speaking another protocol, so its later lines mustn't run as commands.
      if reason is :unknown { return connection.send("ERR unknown\n") }
      if reason is :contradiction | :full and caller is :region(region) {
        Log.line("refused a count from the {region.name} region: {reason.name}")
      }

      "ERR {reason.name}"
    }

    connection.send("{reply}\n")
  }
}

spec fn signed_in_as(caller: Caller) -> Bool {
  last Callers.identify returned found and found == caller
}

fn sign_in(edit connection: listener.Connection, known: Callers) -> Caller? {
  connection.mark_idle()
  hello = try protocol.parse_hello(connection.read_line(max_hello_size).utf8_lossy())
  known.identify(connection.socket, hello.role, hello.token)
}

fn respond(
  edit connection: listener.Connection,
  edit session: Session,
  caller: Caller,
  request: Request,
) -> Text {
  claim if session.snapshot is some(own) {
    own == old session.snapshot or caller == :region(own.holding.region)
  }

  match (caller, request) {
    (:region(region), :snapshot(name, size, portfolio, digest)) =>
      session.fix_snapshot(Holding { portfolio, region }, name, size, digest)
    (:region(_), :next) => session.ask(edit connection)
    (:region(_), :answer(name, counts)) => session.take_answer(name, counts)
    (:analyst, :find(query, wording)) => find(edit connection, query, wording)
    (:analyst, :portfolios) =>
      protocol.portfolios_text(survey.view(state => state.current_snapshots()))
    else => fail Refusal.denied
  }
}

// ## Regions

fn Session.fix_snapshot(
  edit self,
  holding: Holding,
  name: SnapshotName,
  size: Count,
  digest: Digest?,
) -> Text {
  // A question about one snapshot is never left open for another.
  claim @asked.is_empty()
  claim if succeeds {
    last Survey.fix_snapshot(_, holding, name, size, digest) returned fixed
      and @snapshot == fixed
      and fixed.holding == holding
  } else {
    @snapshot is none
  }

  // Even if this is refused, the caller no longer holds the snapshot that it had.
  self = Session {}
  @snapshot = survey.change(state => state.fix_snapshot(holding, name, size, digest))
  "OK"
}

fn Session.ask(edit self, edit connection: listener.Connection) -> Text {
  // The amounts that the next ANSWER is paired with are those in the latest question, in its order.
  claim if succeeds and @asked.is_empty() { result == "IDLE" }
  claim if succeeds and not @asked.is_empty() {
    @snapshot is some(own) and result == "BELOW {own.name} {protocol.spaced(@asked)}"
  }

  // They're what the survey has just chosen for this region's snapshot, so it's only IDLE if that's
  // nothing.
  claim if succeeds {
    last Board.questions(_, named) returned chosen and @snapshot == named and chosen == @asked
  }

  claim @snapshot == old @snapshot
  claim if fails { @asked == old @asked }

  snapshot = @snapshot else fail Refusal.stale
  var owed = List<Amount>()
  wait_until(edit connection, question_wait, () => {
    owed = survey.questions(snapshot)
    not owed.is_empty()
  })

  @asked = owed
  if @asked.is_empty() { "IDLE" } else { "BELOW {snapshot.name} {protocol.spaced(@asked)}" }
}

// A question stays open if its answer is refused, so that the region can correct it.
fn Session.take_answer(edit self, name: SnapshotName, counts: [Count]) -> Text {
  // Each count is recorded for the amount in its place in the open question, and for the snapshot
  // that this connection fixed.
  claim before Survey.answer(_, named, answers) {
    named.name == name
      and old @snapshot == named
      and answers.map(it => it.amount) == old @asked
      and answers.map(it => it.below) == counts
  }

  claim if succeeds {
    Survey.answer returned _ and @asked.is_empty() and @snapshot == old @snapshot
  }

  claim if fails { identical(self, old self) }

  // A well-formed answer to the open question is only ever faulted by the survey.
  spec is_well_formed = old @snapshot?.name == name and 0 < counts.size == old @asked.size
  claim if is_well_formed and fails Refusal(reason) { reason is :busy or Survey.answer failed }

  snapshot = @snapshot else fail Refusal.stale
  if snapshot.name != name { fail Refusal.stale }
  if @asked.is_empty() { fail Refusal.unasked }
  if counts.size != @asked.size { fail Refusal.bad }
  if not config.has_memory_for_growth() { fail Refusal.busy }
  answers = List.filled_by(counts.size, i => Mark { amount: @asked[i], below: counts[i] })

  // An answer that causes a merge copies all of the snapshot's counts, so it can run out of memory
  // even when there's enough for a few more.
  tasks.isolated(
    () => survey.change(state => state.answer(snapshot, answers))
  ) catch tasks.StopReport(stop) {
    if stop.reason is :memory { fail Refusal.busy }
    fail listener.EndReason.stopped(stop.reason)
  }

  @asked.clear()
  "OK"
}

// ## Analysts

// However the wait for a result ends, the regions stop being asked about it.
unique type OpenInquiry { id: InquiryId } cleanup close_inquiry(id)

fn close_inquiry(id: InquiryId) { survey.change(state => state.close_inquiry(id)) }

fn find(edit connection: listener.Connection, query: Query, wording: Wording) -> Text {
  claim before ending_of(_, wanted) { wanted == query }
  claim if succeeds {
    last ending_of(_, query) returned ending and result == protocol.ending_text(ending, wording)
  }

  claim never fails :busy  // That's an ending, so the claims below say when it comes.

  protocol.ending_text(ending_of(edit connection, query), wording)
}

// Waits for the regions if the query needs them, and returns how the FIND ends.
fn ending_of(edit connection: listener.Connection, query: Query) -> Ending {
  // The regions are asked about these targets for as long as it waits.
  claim before Survey.report(_, wanted) { wanted == query }
  claim before listener.Connection.wait_for {
    Survey.open_inquiry(_, query) returned _ and Survey.close_inquiry never called
  }

  claim if succeeds { is_called_for(result, query) }

  if known_ending(query) is some(ending) { return ending }
  id = survey.change(state => state.open_inquiry(query)) catch :busy { return :busy }
  open = OpenInquiry { id }
  wait_until(edit connection, result_wait, () => survey.view(state => not state.is_waiting(id)))
  if survey.view(state => state.lacked_when_displaced(open.id)) is some(lacked) {
    return :displaced(lacked)
  }

  known_ending(query) else :timed_out(survey.view(state => state.missing(query)))
}

// Returns none if the query has yet to hear from regions that can still answer.
fn known_ending(query: Query) -> Ending? {
  if survey.view(state => state.report(query)) is some(ending) { return ending }
  full = survey.view(state => state.full(query))
  if full.is_empty() { none } else { :full(full) }
}

// Whether the ending is what the survey last said of this query. An analyst is only turned away, or
// told that time ran out, if it has no report and no full snapshot blocks it.
spec fn is_called_for(ending: Ending, query: Query) -> Bool {
  has_to_wait =
    last Survey.report(_, query) returned none and last Survey.full(_, query) returned []
  match ending {
    :displaced(holdings) => last Survey.open_inquiry(_, query) returned id
      and last Survey.lacked_when_displaced(_, id) returned some(lacked)
      and holdings == lacked
    :empty | :out_of_range(_) | :figures(_, _) =>
      last Survey.report returned some(report) and ending == report
    :full(holdings) =>
      last Survey.full(_, query) returned full and not full.is_empty() and holdings == full
    :busy => has_to_wait and Survey.open_inquiry(_, query) failed
    :timed_out(holdings) => has_to_wait
      and last Survey.missing(_, wanted) returned missing
      and wanted == query
      and holdings == missing
  }
}

// Waits until `is_done`, which is asked again after each change to the survey, or until `timeout`
// has passed. It goes on if the client closes its sending side, as one does whose input is a pipe.
fn wait_until(
  edit connection: listener.Connection,
  timeout: Duration,
  is_done: fn() -> Bool fails Refusal,
) {
  deadline = Clock.monotonic() + timeout
  loop {
    seen = survey.version()
    if is_done() or Clock.monotonic() >= deadline { return }

    // SIGTERM doesn't end a wait, so each one is short.
    if listener.is_draining() { fail listener.EndReason.draining }
    connection.flush()
    _ = connection.wait_for(survey.changed, 500ms, () => survey.version() != seen)
  }
}

// The listener calls this whenever a connection ends, unless handle_connection returned normally.
pub fn send_goodbye(socket: net.Conn, reason: listener.EndReason) {
  match reason {
    :full => _ = Net.write(socket, "ERR busy\n")
    :too_long => _ = Net.write(socket, "ERR too_long\n")
    :draining | :idle | :stopped(_) | :closed | :aborted => {}
  }
}
