// Claims at the ends of the range and beyond them, and `ERR range`.
import server/scenarios { wait }
import ./helpers {
  books_answer, books_in, figures_in, has_negative_amount, health, in_main, motor, receive,
  reply_with, send, with_books,
}
import ./models { limit }

with scenarios

test "the smallest and largest claims in the range are found, and their mean is 0" {
  books = in_main([[-999_999_999_999_999], [], [], [999_999_999_999_999]])
  with_books(books, () => {
    expect figures_in(reply_with(books, "FIND median")) == """
      MEDIAN 0
      MIDDLE lower amount -999999999999999 rank 1 below 0 0 0 0 through 1 0 0 0
      MIDDLE upper amount 999999999999999 rank 2 below 1 0 0 0 through 1 0 0 1
      """
  })
}

test "a target beyond the range is refused, and those inside it still count such claims" {
  books = in_main([[10, 20], [30, 1_000_000_000_000_000], [40], [2_000_000_000_000_000]])
  with_books(books, () => {
    expect reply_with(books, "FIND median 100") == "ERR range french romansh"
    expect reply_with(books, "FIND 80") == "ERR range french romansh"
    expect figures_in(reply_with(books, "FIND median")) == """
      MEDIAN 35
      MIDDLE lower amount 30 rank 3 below 2 0 0 0 through 2 1 0 0
      MIDDLE upper amount 40 rank 4 below 2 1 0 0 through 2 1 1 0
      """
  })
}

test "a region is only named for an end of the range where a target fell" {
  books = in_main([[-1_000_000_000_000_000, 10], [20], [30], [1_000_000_000_000_000]])
  with_books(books, () => {
    expect reply_with(books, "FIND 0") == "ERR range german"
    expect reply_with(books, "FIND 100") == "ERR range romansh"
    expect reply_with(books, "FIND 100 50 0") == "ERR range german romansh"
  })
}

test "a median is refused if just one of its middle claims is beyond the range" {
  books = in_main([[5], [], [1_000_000_000_000_000], []])
  with_books(books, () => {
    expect reply_with(books, "FIND median") == "ERR range italian"
    expect figures_in(reply_with(books, "FIND 50"))
      == "PERCENTILE 50 amount 5 rank 1 below 0 0 0 0 through 1 0 0 0"
  })
}

test "a median whose middle claims are beyond both ends names the regions at both" {
  books = in_main([[], [Int.max_value()], [], [Int.min_value()]])
  with_books(books, () => {
    expect reply_with(books, "FIND median") == "ERR range french romansh"
  })
}

test "an amount never causes ERR range itself, but its FIND still gives all or nothing" {
  fire = books_in("fire", [[50], [], [limit], []])
  hail = books_in("hail", [[], [], [], []])
  with_books(motor + health + fire + hail, () => {
    expect figures_in(reply_with(fire, "FIND under:999999999999999 IN fire"))
      == "UNDER 999999999999999 claims 1 below 1 0 0 0"
    expect reply_with(fire, "FIND under:60 100 IN fire") == "ERR range fire/italian"
    expect send("ann", "FIND under:60 IN hail") == "ERR empty"
  })
}

test "a FIND isn't refused for the range until all of its targets are narrowed down" {
  books = in_main([[limit], [], [], [30]])
  with_books(books, () => {
    expect reply_with(books, "FIND 100") == "ERR range german"
    expect send("ann", "FIND 100 0") == ""
    wait(1m)
    expect receive("ann") == "ERR missing romansh"
    expect reply_with(books, "FIND 100 0") == "ERR range german"

    // It's the current snapshot that counts, so a region can mend its records.
    expect send("german", "SNAPSHOT q5 1") == "OK"
    expect figures_in(reply_with(in_main([[limit - 1], [], [], [30]]), "FIND 100"))
      == "PERCENTILE 100 amount 999999999999999 rank 2 below 0 0 0 1 through 1 0 0 1"
  })
}

test "a FIND isn't refused for the range until its amounts are counted too" {
  books = in_main([[limit], [], [], [30]])
  with_books(books, () => {
    expect reply_with(books, "FIND 100") == "ERR range german"
    expect send("ann", "FIND 100 under:40", 61s) == "ERR missing romansh"
    expect reply_with(books, "FIND 100 under:40") == "ERR range german"
  })
}

test "a combined FIND names the portfolio that's out of range, and is only empty if all are" {
  fire = books_in("fire", [[-50], [], [limit], []])
  hail = books_in("hail", [[], [], [], []])
  with_books(motor + health + fire + hail, () => {
    expect reply_with(motor + fire, "FIND 100 IN motor fire") == "ERR range fire/italian"
    expect send("ann", "FIND 50 IN hail") == "ERR empty"
    expect send("ann", "FIND 50 IN hail@q5", 61s).starts_with("ERR missing hail/german ")

    expect send("ann", "FIND 0 IN hail motor fire") == ""
    for i, questions in books_answer(fire + hail + motor) {
      expect has_negative_amount(questions) == (i == 0)
    }

    expect figures_in(receive("ann"))
      == "PERCENTILE 0 amount -50 rank 1 "
        + "below 0 0 0 0 0 0 0 0 0 0 0 0 through 0 0 0 0 0 0 0 0 1 0 0 0"
  })
}
