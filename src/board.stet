// The state that all connections share: the survey, and the questions that follow from it. Those
// are worked out at most once for each change, however many connections are waiting for them.
part of survey

import shared_state { SharedState }
import tasks

pub shared port Shared = SharedState<Board>

// Its large fields are frozen, so that making a draft costs next to nothing.
pub type Board {
  survey: Frozen<Survey>,
  round: Frozen<Round>? = none,  // none until a region asks for its questions
  version: Int = 0,
}
  // The questions are never out of date.
  claim if @round is some(round) { @survey.is_next_round(round.value) }

pub fn new() -> SharedState<Board> { shared_state.new(Board { survey: Frozen.of(Survey {}) }) }

pub const changed = tasks.Notify.new()

// The number of changes to the survey so far.
pub fn version() -> Int { shared_state.read(Shared, board => board.version) }

pub fn view<T: Owned, E>(look: pure fn(Survey) -> T fails E) -> T fails E {
  shared_state.read(Shared, board => look(board.survey.value))
}

// Every change to the survey goes through here, since any of them may give a waiting caller
// something to do. It runs on a draft, so one that's refused leaves the state as it was.
pub fn change<T: Owned, E>(apply: pure fn(edit Survey) -> T fails E) -> T fails E {
  shared_state.change(Shared, (board, tx) => {
    var next = copy board.survey.value
    outcome = apply(edit next)
    board = Board { survey: Frozen.of(next), version: board.version + 1 }
    tx.wake_all(changed)
    outcome
  })
}

// Returns the amounts to ask this snapshot about.
pub fn questions(snapshot: SnapshotId) -> List<Amount> {
  shared_state.change(Shared, (board, _) => board.questions(snapshot))
}

fn Board.questions(edit self, snapshot: SnapshotId) -> List<Amount> {
  claim terminates
  claim never panics
  claim identical(@survey, old @survey) and @version == old @version

  // A region is never asked for a count that its earlier answers settle.
  claim if succeeds {
    @survey.tallies.get(snapshot.holding) is some(own)
      and own.snapshot == snapshot
      and every amount in result { own.known_below(amount) is none }
  }

  // The whole answer will fit, so `Survey.answer` then only refuses it if it's false.
  claim if succeeds {
    @survey.tallies.get(snapshot.holding) is some(own) and own.marks().size + result.size <= 500_000
  }

  // Some regions' programs only read digits. One is only asked about a negative amount if its own
  // snapshot has counted a claim below 0.
  claim if succeeds and result.any(amount => amount < 0) {
    @survey.tallies.get(snapshot.holding) is some(own)
      and own.marks().any(mark => mark.amount <= 0 and mark.below > 0)
  }

  // It's only asked for counts that it owes an open inquiry, and for as many of those as fit.
  claim fails == (@survey.tallies.get(snapshot.holding)?.snapshot != snapshot)
  claim if succeeds {
    @survey.tallies.get(snapshot.holding) is some(own) and every amount: Amount {
      is_owed = any _, open in @survey.inquiries {
        @survey.owes(snapshot.holding, amount, open.query)
      }

      result.has(amount) == is_owed or (is_owed and own.marks().size + result.size == 500_000)
    }
  }

  // Every waiting connection calls this after every change, and only the first draws up the round.
  claim if succeeds { @round is not none }
  claim if old @round is not none { Survey.next_round never called }
  claim work_out never called

  own = @survey.tallies.get(snapshot.holding) else fail Refusal.stale
  if own.snapshot != snapshot { fail Refusal.stale }
  proof tally.negative_question_needs_negative_claim(own.value)
  round = @round else Frozen.of(@survey.next_round())
  @round = round
  owed = round.get(snapshot.holding) else return []
  copy owed.first_items(own.counts_left())
}
