// The proof is about the runs that end in a report, so this shows that there are some.
test "a truthful run gives a report, once the counts that it needs are in" {
  var books: Books = Map()
  books[(:german, "monday")] = [2, 9]
  books[(:german, "tuesday")] = [7]
  books[(:french, "monday")] = [5, 3]
  amounts: List<Amount> = List.filled_by(11, amount => amount)

  german = SnapshotId { name: "monday", serial: 1 }
  french = SnapshotId { name: "monday", serial: 2 }
  var steps: List<Step> = Region.all.map(region => Step.snapshot(region, "monday"))
  steps.push(:answer(:german, german, amounts))
  expect report_after(books, steps, [:median]) is none

  steps.append([:snapshot(:german, "tuesday"), :answer(:french, french, amounts)])
  steps.append([:answer(:german, german, amounts), :snapshot(:german, "monday")])
  expect report_after(books, steps, [:median]) is some(report)
    and report.verdict is :figures([:median(mean, _, _)])
    and mean == 3 + 5
}

test "a truthful run is refused, once it has counted a claim beyond the range" {
  var books: Books = Map()
  books[(:italian, "monday")] = [Int.max_value()]
  amounts: List<Amount> = [End.top.amount]

  var steps: List<Step> = Region.all.map(region => Step.snapshot(region, "monday"))
  steps.push(:answer(:italian, SnapshotId { name: "monday", serial: 3 }, amounts))
  expect report_after(books, steps, [:median])?.verdict == :out_of_range([:italian])
}
