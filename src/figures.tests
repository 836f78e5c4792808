import ./marks { Mark }
import ./terms { Holding, SnapshotId }

const holding = Holding { portfolio: "main", region: :german }
const monday = SnapshotId { holding, name: "monday", serial: 1 }

expect percentile_rank(50, 4) == 2 and percentile_rank(50, 5) == 3
expect percentile_rank(0, 7) == 1 and percentile_rank(100, 7) == 7
expect percentile_rank(99.99, 10_000) == 9_999 and percentile_rank(99.99, 10_001) == 10_000
expect percentile_rank(100, 4 * max_claims) == 4 * max_claims
expect percentile_rank(100, 40 * max_claims) == 40 * max_claims

// Answers one region's questions until the figure is settled.
fn figure_of(claims: [Int], target: Target) -> Figure {
  var tallies: List<Frozen<Tally>> = [Frozen.of(Tally.new(monday, claims.size))]
  loop {
    match work_out(tallies, claims.size, target) {
      :settled(figure) => return figure
      :beyond(_) => panic("these claims are in the range")
      :needs(amounts) => for amount in amounts {
        answer = Mark { amount, below: claims.count(it => it < amount) }
        tallies[0].edit_value(tally => tally.record(answer))
      }
    }
  }
}

test "a median has the two middle claims, or the middle one twice" {
  expect figure_of([900, 5, 70_000, 20], :median) is :median(mean, lower, upper)
    and (mean, lower.amount, upper.amount) == (2 * 460, 20, 900)
  expect figure_of([900, 5, 20], :median) is :median(middle, first, second)
    and (middle, first.amount, second.amount) == (2 * 20, 20, 20)
}

test "a percentile is always one of the claims" {
  claims = [15, 20, 35, 40, 50]
  cases: List<(Percent, Int)> = [(0, 15), (20, 15), (20.01, 20), (40, 20), (50, 35), (100, 50)]
  for (percent, amount) in cases {
    expect figure_of(claims, :percentile(percent)) is :percentile(_, finding)
      and finding.amount == amount
  }
}
