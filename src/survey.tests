import ./query { Scope, Selection }
import ./terms { Region }

const halfway = Query { targets: [:percentile(50)], scope: [Selection { portfolio: "main" }] }

fn in_main(region: Region) -> Holding { Holding { portfolio: "main", region } }

fn true_answers(claims: [Int], amounts: [Amount]) -> List<Mark> {
  amounts.map(amount => Mark { amount, below: claims.count(it => it < amount) })
}

fn survey_of(claims: [List<Int>]) -> Survey {
  var state = Survey {}
  for i, own in claims {
    _ = state.fix_snapshot(in_main(Region.all[i]), "monday", own.size)
  }

  state
}

fn Survey.current(self, region: Region) -> SnapshotId {
  @tallies.get(in_main(region))?.snapshot else panic("it has no snapshot")
}

fn Survey.owed_by(self, region: Region, query: Query) -> List<Amount> {
  @uncounted_by(in_main(region), Inquiry.new(query, @tallies).amounts())
}

// Has these regions answer truthfully, until none of them owes a count.
fn Survey.hear_from(edit self, regions: [Region], claims: [List<Int>], query: Query) {
  while regions.first_where(it => not @owed_by(it, query).is_empty()) is some(region) {
    @answer(@current(region), true_answers(claims[Int(region)], @owed_by(region, query)))
  }
}

fn Survey.halfway_amount(self) -> Int? {
  report = try @report(halfway)
  :figures(_, [:percentile(_, finding)]) = report else panic("that isn't what was asked for")
  finding.amount
}

const sample: List<List<Int>> = [[10, 5_000, 70], [300], [20, 41], [9_999]]

test "there's no result while a region has no snapshot, or owes a count" {
  var state = survey_of(sample[..3])
  state.hear_from(Region.all, sample, halfway)
  expect state.report(halfway) is none and state.missing(halfway) == [in_main(:romansh)]

  _ = state.fix_snapshot(in_main(:romansh), "monday", 1)
  state.hear_from([:german, :italian, :romansh], sample, halfway)
  expect state.report(halfway) is none and state.missing(halfway) == [in_main(:french)]

  state.hear_from(Region.all, sample, halfway)
  expect state.halfway_amount() == 70 and state.missing(halfway) == []
}

test "a region with no claims is never asked, and with no claims at all there's no percentile" {
  claims: List<List<Int>> = [[7], [], [], []]
  var state = survey_of(claims)
  state.hear_from([:german], claims, halfway)
  expect state.halfway_amount() == 7
  expect survey_of([[], [], [], []]).report(halfway) is some(:empty)
}

test "a new snapshot starts without counts, and the other regions keep theirs" {
  var state = survey_of(sample)
  state.hear_from(Region.all, sample, halfway)
  monday = state.fix_snapshot(in_main(:french), "monday", 1)
  expect state.halfway_amount() == 70

  _ = state.fix_snapshot(in_main(:french), "tuesday", 1)
  expect state.halfway_amount() is none and state.missing(halfway) == [in_main(:french)]
  expect state.answer(monday, [Mark { amount: 50, below: 0 }]) fails :stale

  state.hear_from(Region.all, [sample[0], [50], sample[2], sample[3]], halfway)
  expect state.halfway_amount() == 50
}

test "answers that contradict each other are all refused" {
  var state = survey_of(sample)
  monday = state.current(:german)
  answers = [Mark { amount: 50, below: 2 }, Mark { amount: 60, below: 1 }]
  expect state.answer(monday, answers) fails :contradiction
  state.answer(monday, [Mark { amount: 50, below: 1 }])
}

test "a region that goes back to one of its last ten snapshots is held to its counts" {
  var state = survey_of(sample)
  monday = state.current(:german)
  state.answer(monday, [Mark { amount: 50, below: 1 }])
  for day in 0..10 { _ = state.fix_snapshot(in_main(:german), "day-{day}", 9) }

  expect state.fix_snapshot(in_main(:german), "monday", 4) fails :contradiction
  expect state.fix_snapshot(in_main(:german), "monday", 3) == monday
  expect state.answer(monday, [Mark { amount: 60, below: 0 }]) fails :contradiction

  for day in 0..11 { _ = state.fix_snapshot(in_main(:german), "day-{day}", 9) }
  expect state.fix_snapshot(in_main(:german), "monday", 4) != monday
}

test "a region that goes back to a name gets its own counts, though another used the same name" {
  var state = survey_of(sample)
  monday = state.current(:german)
  state.answer(monday, [Mark { amount: 50, below: 1 }])
  state.answer(state.current(:italian), [Mark { amount: 50, below: 2 }])
  for region in [Region.german, :italian] { _ = state.fix_snapshot(in_main(region), "tuesday", 0) }

  _ = state.fix_snapshot(in_main(:italian), "monday", 2)
  _ = state.fix_snapshot(in_main(:german), "monday", 3)
  _ = state.fix_snapshot(in_main(:french), "tuesday", 1)
  expect state.tallies.get(in_main(:german))?.known_below(50) == 1
  expect state.tallies.get(in_main(:italian))?.known_below(50) == 2
  expect state.tallies.get(in_main(:french))?.known_below(50) is none
}

test "each portfolio has its own counts for a name, and its own ten earlier snapshots" {
  var state = survey_of(sample)
  monday = state.current(:german)
  state.answer(monday, [Mark { amount: 50, below: 1 }])
  _ = state.fix_snapshot(in_main(:german), "tuesday", 0)

  motor = Holding { portfolio: "motor", region: :german }
  namesake = state.fix_snapshot(motor, "monday", 4)
  state.answer(namesake, [Mark { amount: 50, below: 4 }])
  expect state.answer(namesake, [Mark { amount: 50, below: 1 }]) fails :contradiction
  for day in 0..11 { _ = state.fix_snapshot(motor, "day-{day}", 9) }
  expect state.fix_snapshot(motor, "monday", 5) != namesake

  expect state.fix_snapshot(in_main(:german), "monday", 3) == monday
  expect state.tallies.get(in_main(:german))?.known_below(50) == 1
}

type Small = Int where -3 <= it <= 12
type Event = replace(Region, List<Small>) | answer_first(Region) | volunteer(Region, Small)

test "what's kept of a search is what searching afresh gives" (events: List<Event>) {
  var claims: List<List<Int>> = [[1, 9], [3], [-2, 4], [11]]
  var state = survey_of(claims)
  targets: List<Target> = [:median, :percentile(0), :percentile(100), :under(5), :under(-1)]
  query = Query { ..halfway, targets }
  id = state.open_inquiry(query)
  for event in events {
    match event {
      :replace(region, own) => {
        claims[Int(region)] = own.map(it => Int(it))
        _ = state.fix_snapshot(in_main(region), "s{state.last_serial}", own.size)
      }
      :answer_first(region) => {
        owed = state.owed_by(region, query)
        state.answer(state.current(region), true_answers(claims[Int(region)], owed.first_items(1)))
      }
      :volunteer(region, amount) =>
        state.answer(state.current(region), true_answers(claims[Int(region)], [amount]))
    }

    expect state.inquiries.get(id)?.searches == Inquiry.new(query, state.tallies).searches
  }
}

// Thirteen names are more than are remembered, and every set of claims has the same size.
type Day = Int where 0 <= it <= 12

test "however a region reuses names, a result is for the claims that it last had accepted" (
  restarts: List<(Day, [Small; 2])>,
) {
  var claims: List<List<Int>> = [[], [3], [], []]
  var state = survey_of(claims)
  for (day, own) in restarts {
    digest = Digest.of("{own[0]},{own[1]}")
    {
      _ = state.fix_snapshot(in_main(:german), "day-{day}", 2, digest)
      claims[0] = own.map(it => Int(it))
    } catch :contradiction {}

    state.hear_from(Region.all, claims, halfway)
    sorted = claims.flat_map(it => it).sorted()
    expect state.halfway_amount() == sorted[(sorted.size - 1) / 2]
  }
}

// Each FIND insists on a name, so it has its snapshots only while the regions are on that day.
type Weekday = monday | tuesday

table Batch | size: Size {
  one       | 1
  half      | 100
  most      | 199
  all       | 200
}

type Visit = find(Weekday, Batch) | leave(u8) | change_to(Weekday)
type Waiter { id: InquiryId, day: Weekday, size: Size }

test "whoever comes and goes, just the oldest FINDs that lack a snapshot make room" (
  first: [(Weekday, Batch); 8],
  later: List<Visit>,
) {
  var state = survey_of(sample), today = Weekday.monday, queue = List<Waiter>()
  for visit in first.map(((day, batch)) => Visit.find(day, batch)) + later {
    match visit {
      :find(day, batch) => {
        var rest = copy queue
        while rest.sum(it => it.size) + batch.size > 1_000
            and day == today
            and rest.find_where(it => it.day != today) is some(oldest) {
          rest.remove(oldest)
        }

        scope: Scope = [Selection { portfolio: "main", name: SnapshotName.of(day.name) }]
        query = Query { targets: List.filled(batch.size, Target.under(5)), scope }
        if rest.sum(it => it.size) + batch.size > 1_000 {
          expect state.open_inquiry(query) fails :busy
        } else {
          queue = rest + [Waiter { id: state.open_inquiry(query), day, size: batch.size }]
        }
      }
      :leave(at) => if at % 8 < queue.size { state.close_inquiry(queue.remove(at % 8).id) }
      :change_to(day) => {
        today = day
        name = SnapshotName.of(day.name) else panic("it's a plain word")
        for i, own in sample {
          _ = state.fix_snapshot(in_main(Region.all[i]), name, own.size)
        }
      }
    }

    expect state.inquiries.size == queue.size and queue.all(it => state.is_waiting(it.id))
  }
}

test "a FIND that made room is told what it lacked then, even if that has arrived since" {
  var state = survey_of(sample)
  hundred = Query { ..halfway, targets: List.filled(100, Target.median) }
  tuesday = Query { ..hundred, scope: [Selection { portfolio: "main", name: "tuesday" }] }
  ids = List.filled_by(10, _ => state.open_inquiry(tuesday))
  _ = state.open_inquiry(hundred)
  _ = state.fix_snapshot(in_main(:german), "tuesday", 1)
  expect state.lacked_when_displaced(ids[0]) == hundred.holdings()
  expect state.lacked_when_displaced(ids[1]) is none

  state.close_inquiry(ids[0])
  expect state.displaced.is_empty()
}
