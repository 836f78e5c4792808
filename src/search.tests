import ./marks { Mark }
import ./terms { Holding, SnapshotId }

const holding = Holding { portfolio: "main", region: :german }
const monday = SnapshotId { holding, name: "monday", serial: 1 }

type Claim = Int where -amount_limit < it < amount_limit
type Small = Int where -6 <= it <= 12

// Regions that answer truthfully, and count the rounds that it takes.
type Regions { claims: List<List<Int>>, tallies: List<Frozen<Tally>>, rounds: Int = 0 }

fn regions(claims: List<List<Int>>) -> Regions {
  Regions { claims, tallies: claims.map(own => Frozen.of(Tally.new(monday, own.size))) }
}

fn Regions.find(edit self, rank: Int) -> Finding {
  :found(finding) = @search(rank) else panic("that claim is beyond the range")
  finding
}

fn Regions.search(edit self, rank: Int) -> Progress {
  require @tallies.size == @claims.size <= max_sources
  require 1 <= rank <= @tallies.sum(tally => tally.claim_count)

  loop {
    progress = locate(@tallies, rank)
    :needs(amount) = progress else return progress
    @rounds += 1
    for i, own in @claims {
      answer = Mark { amount, below: own.count(it => it < amount) }
      @tallies[i].edit_value(tally => tally.record(answer))
    }
  }
}

fn expect_every_rank(claims: List<List<Int>>) {
  var all = regions(claims)
  for at, amount in claims.flat_map(own => own).sorted() {
    rounds_before = all.rounds
    finding = all.find(at + 1)
    expect finding.amount == amount
    expect finding.below == claims.map(own => Count(own.count(it => it < amount)))
    expect finding.through == claims.map(own => Count(own.count(it => it <= amount)))
    expect all.rounds - rounds_before <= 56
  }
}

test "each rank is what sorting gives" (claims: [List<Claim>; 4]) {
  expect_every_rank(claims.map(own => own.map(it => Int(it))))
}

test "each rank is what sorting gives, among many ties" (claims: [List<Small>; 4]) {
  expect_every_rank(claims.map(own => own.map(it => Int(it))))
}

type FewClaims = List<Claim> where it.size <= 2

test "each rank among forty snapshots is what sorting gives" (claims: [FewClaims; 40]) {
  expect_every_rank(claims.map(own => own.map(it => Int(it))))
}

test "the smallest and largest amounts are found, and those beside a power of ten" {
  expect_every_rank([[0, amount_limit - 1], [], [999, 1_000, 1_001], [1, amount_limit - 2]])
  expect_every_rank([[-1, min_amount], [], [-999, -1_000, -1_001], [-2, min_amount + 1]])
}

test "a claim beyond the range takes six rounds" {
  (amount, end) = each((-amount_limit, End.bottom), (amount_limit, End.top))
  var all = regions([[amount], [], [], []])
  expect all.search(1) == :beyond(end) and all.rounds == 6
}

test "an everyday claim takes 25 rounds at most, and a search reuses the counts of earlier ones" {
  var all = regions([[250_000], [250_010], [], [80]])
  expect all.find(2).amount == 250_000 and all.rounds <= 25

  all.rounds = 0
  expect all.find(2).amount == 250_000 and all.rounds == 0
  expect all.find(3).amount == 250_010 and all.rounds <= 4
}
