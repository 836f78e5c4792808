const halfway: List<Target> = [:percentile(50)]

fn true_answers(claims: [Int], amounts: [Amount]) -> List<Mark> {
  amounts.map(amount => Mark { amount, below: claims.count(it => it < amount) })
}

fn survey_of(claims: [List<Int>]) -> Survey {
  var state = Survey {}
  for i, own in claims { _ = state.fix_snapshot(Region.all[i], "monday", own.size) }
  state
}

fn Survey.current(self, region: Region) -> SnapshotId {
  @tallies.get(region)?.snapshot else panic("it has no snapshot")
}

fn Survey.owed_by(self, region: Region, targets: [Target]) -> List<Amount> {
  @uncounted_by(region, @next_amounts(targets))
}

// Has these regions answer truthfully, until none of them owes a count.
fn Survey.hear_from(edit self, regions: [Region], claims: [List<Int>], targets: [Target]) {
  while regions.first_where(it => not @owed_by(it, targets).is_empty()) is some(region) {
    @answer(region, @current(region), true_answers(claims[Int(region)], @owed_by(region, targets)))
  }
}

fn Survey.halfway_amount(self) -> Int? {
  report = try @report(halfway)
  :figures([:percentile(_, finding)]) = report.verdict else panic("that isn't what was asked for")
  finding.amount
}

const sample: List<List<Int>> = [[10, 5_000, 70], [300], [20, 41], [9_999]]

test "there's no result while a region has no snapshot, or owes a count" {
  var state = survey_of(sample[..3])
  state.hear_from(Region.all, sample, halfway)
  expect state.report(halfway) is none and state.missing(halfway) == [:romansh]

  _ = state.fix_snapshot(:romansh, "monday", 1)
  state.hear_from([:german, :italian, :romansh], sample, halfway)
  expect state.report(halfway) is none and state.missing(halfway) == [:french]

  state.hear_from(Region.all, sample, halfway)
  expect state.halfway_amount() == 70 and state.missing(halfway) == []
}

test "a region with no claims is never asked, and with no claims at all there's no percentile" {
  claims: List<List<Int>> = [[7], [], [], []]
  var state = survey_of(claims)
  state.hear_from([:german], claims, halfway)
  expect state.halfway_amount() == 7
  expect survey_of([[], [], [], []]).report(halfway) fails :empty
}

test "a new snapshot starts without counts, and the other regions keep theirs" {
  var state = survey_of(sample)
  state.hear_from(Region.all, sample, halfway)
  monday = state.fix_snapshot(:french, "monday", 1)
  expect state.halfway_amount() == 70

  _ = state.fix_snapshot(:french, "tuesday", 1)
  expect state.halfway_amount() is none and state.missing(halfway) == [:french]
  expect state.answer(:french, monday, [Mark { amount: 50, below: 0 }]) fails :stale

  state.hear_from(Region.all, [sample[0], [50], sample[2], sample[3]], halfway)
  expect state.halfway_amount() == 50
}

test "answers that contradict each other are all refused" {
  var state = survey_of(sample)
  monday = state.current(:german)
  answers = [Mark { amount: 50, below: 2 }, Mark { amount: 60, below: 1 }]
  expect state.answer(:german, monday, answers) fails :contradiction
  state.answer(:german, monday, [Mark { amount: 50, below: 1 }])
}

test "a region that goes back to one of its last ten snapshots is held to its counts" {
  var state = survey_of(sample)
  monday = state.current(:german)
  state.answer(:german, monday, [Mark { amount: 50, below: 1 }])
  for day in 0..10 { _ = state.fix_snapshot(:german, "day-{day}", 9) }

  expect state.fix_snapshot(:german, "monday", 4) fails :contradiction
  expect state.fix_snapshot(:german, "monday", 3) == monday
  expect state.answer(:german, monday, [Mark { amount: 60, below: 0 }]) fails :contradiction

  for day in 0..11 { _ = state.fix_snapshot(:german, "day-{day}", 9) }
  expect state.fix_snapshot(:german, "monday", 4) != monday
}

test "a region that goes back to a name gets its own counts, though another used the same name" {
  var state = survey_of(sample)
  monday = state.current(:german)
  state.answer(:german, monday, [Mark { amount: 50, below: 1 }])
  state.answer(:italian, state.current(:italian), [Mark { amount: 50, below: 2 }])
  for region in [Region.german, :italian] { _ = state.fix_snapshot(region, "tuesday", 0) }

  _ = state.fix_snapshot(:italian, "monday", 2)
  _ = state.fix_snapshot(:german, "monday", 3)
  _ = state.fix_snapshot(:french, "tuesday", 1)
  expect state.tallies.get(:german)?.known_below(50) == 1
  expect state.tallies.get(:italian)?.known_below(50) == 2
  expect state.tallies.get(:french)?.known_below(50) is none
}
