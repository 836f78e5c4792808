// Snapshots that give the last of their 500,000 counts, and `ERR full`.
import server/scenarios { wait }
import /src/main { with_server_after }
import /src/marks { Mark }
import /src/terms { Count }
import ./helpers {
  Book, figures_in, in_main, motor, no_claims, receive, reply_with, send, sign_in, start_crowd,
  start_waiting,
}
import ./models { reply_by_sorting }

with scenarios

// One claim at each amount from `lowest` up. These can be far too many for a Book to list.
type ClaimRun { lowest: Int, size: Count }

const trillion = ClaimRun { lowest: 0, size: 1_000_000_000_000 }

fn ClaimRun.count_below(self, amount: Int) -> Count { (amount - @lowest).clamp(0, @size) }

// Like `with_books`, but the German region's q4 in main has these claims, and has already counted
// those under 1 to 499,999.
fn with_one_count_left(german: ClaimRun, others: [Book], scenario: fn()) {
  answers = List.filled_by(499_999, i => Mark { amount: i + 1, below: german.count_below(i + 1) })
  with_server_after(german.size, answers, () => {
    sign_in("ann", "analyst")
    sign_in("german", "german")
    expect send("german", "SNAPSHOT q4 {german.size}") == "OK"
    for book in others { book.fix() }
    scenario()
  })
}

fn give_last_count(amount: Int) {
  expect send("german", "NEXT") == "BELOW q4 {amount}"
  expect send("german", "ANSWER q4 {trillion.count_below(amount)}") == "OK"
}

test "a snapshot is only asked for the counts that fit, and a FIND that needs more is told at once" {
  set_time_limit(120s)
  (targets, figures) = each(
    ("under:600000", "UNDER 600000 claims 600000 below 600000 0 0 0"),
    ("under:600000 under:600001", "ERR full german"),
  )

  with_one_count_left(trillion, no_claims[1..], () => {
    expect send("ann", "FIND {targets}") == ""
    give_last_count(600_000)
    expect figures_in(receive("ann")) == figures

    expect send("german", "NEXT") == ""
    expect send("ann", "FIND median", 10ms) == "ERR full german"
    expect send("ann", "FIND under:7 under:-7 IN main", 10ms) == "ERR full main/german"
    expect figures_in(send("ann", "FIND under:7")) == "UNDER 7 claims 7 below 7 0 0 0"
    wait(30s)
    expect receive("german") == "IDLE"
  })
}

test "a snapshot that has given too many counts is full, and one with a new name carries on" {
  set_time_limit(120s)
  books = in_main([[600_000], [], [], []])
  with_one_count_left(ClaimRun { lowest: 600_000, size: 1 }, books[1..], () => {
    expect send("ann", "FIND under:1000000") == ""
    expect send("german", "NEXT") == "BELOW q4 1000000"

    // Another connection is asked about another amount, and gives the last count.
    sign_in("twin", "german")
    expect send("twin", "SNAPSHOT q4 1") == "OK"
    start_waiting("bob", "FIND under:550000")
    expect send("twin", "NEXT") == "BELOW q4 550000"
    expect send("twin", "ANSWER q4 0") == "OK"
    expect receive("ann") == "ERR full german"
    expect send("german", "ANSWER q4 1") == "ERR full"
    expect send("german", "ANSWER q4 2") == "ERR contradiction"
    expect send("german", "NEXT", 31s) == "IDLE"

    expect send("german", "SNAPSHOT q5 1") == "OK"
    expect send("ann", "FIND 50") == ""
    _ = books[0].answer_all()
    renamed = Book { ..books[0], snapshot: "q5" }
    expect receive("ann") == reply_by_sorting([renamed] + books[1..], [50])
  })
}

test "a full snapshot only ends the FINDs that it owes a count, and that comes before ERR busy" {
  set_time_limit(120s)
  french = Book { ..no_claims[1], claims: [5] }
  with_one_count_left(trillion, [french] + no_claims[2..], () => {
    finds = ["under:600000", "under:700000", "under:7", "under:700000 IN main fire"]
    for find in finds { start_waiting(find, "FIND {find}") }
    give_last_count(600_000)
    expect finds.map(it => receive(it)) == ["", "ERR full german", "", ""]

    _ = start_crowd([200, 200, 200, 200, 197], "under:8")
    expect send("ann", "FIND under:9 under:9") == "ERR busy"
    expect send("ann", "FIND under:9 under:700000") == "ERR full german"

    expect french.answer_all() == ["BELOW q4 7 8 600000"]
    expect figures_in(receive(finds[0])) == "UNDER 600000 claims 600001 below 600000 1 0 0"
    expect figures_in(receive(finds[2])) == "UNDER 7 claims 8 below 7 1 0 0"
    wait(30s)
    expect receive(finds[3]) == "ERR missing fire/german fire/french fire/italian fire/romansh"
  })
}

test "a combined FIND names just the full snapshot, whose counts still serve" {
  set_time_limit(120s)
  with_one_count_left(trillion, no_claims[1..] + motor, () => {
    expect send("ann", "FIND under:500000") == ""
    give_last_count(500_000)
    _ = receive("ann")

    expect send("ann", "FIND under:600000 IN motor main", 10ms) == "ERR full main/german"
    expect figures_in(reply_with(motor, "FIND under:301 IN motor main"))
      == "UNDER 301 claims 303 below 1 1 0 0 301 0 0 0"
    expect reply_with(motor, "FIND median IN motor").contains("\nMEDIAN 500\n")
  })
}

test "a waiting FIND is told at once when a region goes back to a full snapshot" {
  set_time_limit(120s)
  with_one_count_left(trillion, no_claims[1..], () => {
    expect send("ann", "FIND under:600000") == ""
    give_last_count(600_000)
    _ = receive("ann")

    expect send("german", "SNAPSHOT q5 1") == "OK"
    expect send("ann", "FIND 50") == ""
    expect send("german", "SNAPSHOT q4 1000000000000", 10ms) == "OK"
    expect receive("ann") == "ERR full german"
  })
}
