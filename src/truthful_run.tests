import ./query { Selection }
import ./terms { Region }

const median = Query { targets: [:median], scope: [Selection { portfolio: "main" }] }

// The proof is about the runs that end in a report, so this shows that there are some.
test "a truthful run gives a report, once the counts that it needs are in" {
  var books: Books = Map()
  books[(in_main(:german), "monday", none)] = [2, 9]
  books[(in_main(:german), "tuesday", none)] = [7]
  books[(in_main(:french), "monday", none)] = [5, 3]
  amounts: List<Amount> = List.filled_by(11, amount => amount)

  german = SnapshotId { holding: in_main(:german), name: "monday", serial: 1 }
  french = SnapshotId { holding: in_main(:french), name: "monday", serial: 2 }
  var steps: List<Step> = Region.all.map(region => Step.snapshot(in_main(region), "monday", none))
  steps.push(:answer(german, amounts))
  expect report_after(books, steps, median) is none

  steps.append([:snapshot(in_main(:german), "tuesday", none), :answer(french, amounts)])
  steps.append([:answer(german, amounts), :snapshot(in_main(:german), "monday", none)])
  expect report_after(books, steps, median) is some(report)
    and report.ending is :figures(_, [:median(mean, _, _)])
    and mean == 3 + 5
}

test "a truthful run is refused, once it has counted a claim beyond the range" {
  var books: Books = Map()
  books[(in_main(:italian), "monday", none)] = [Int.max_value()]
  amounts: List<Amount> = [End.top.amount]

  var steps: List<Step> = Region.all.map(region => Step.snapshot(in_main(region), "monday", none))
  italian = SnapshotId { holding: in_main(:italian), name: "monday", serial: 3 }
  steps.push(:answer(italian, amounts))
  expect report_after(books, steps, median)?.ending == :out_of_range([italian.holding])
}

test "a truthful run counts the claims under an amount, even those beyond the range" {
  var books: Books = Map()
  books[(in_main(:german), "monday", none)] = [Int.min_value(), 4, 5, Int.max_value()]

  var steps: List<Step> = Region.all.map(region => Step.snapshot(in_main(region), "monday", none))
  german = SnapshotId { holding: in_main(:german), name: "monday", serial: 1 }
  steps.push(:answer(german, [5]))
  expect report_after(books, steps, Query { ..median, targets: [:under(5)] })?.ending
      is some(:figures(_, found))
    and found == [:under(5, 2, [2, 0, 0, 0])]
}
