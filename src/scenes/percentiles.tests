// Finding the median and percentiles.
import server/scenarios
import ./helpers { books_answer, in_main, no_claims, receive, sample, send, with_books }
import ./models { FewClaims, WholePercent, amounts_of, reply_by_sorting }

with scenarios

test "an analyst gets the amounts, and the counts that prove them" {
  with_books(sample, () => {
    expect send("ann", "FIND median 0 62.5 62.51 100") == ""
    _ = books_answer(sample)
    expect receive("ann") == """
      CLAIMS 8
      SNAPSHOT german q4 3
      SNAPSHOT french q4 1
      SNAPSHOT italian q4 2
      SNAPSHOT romansh q4 2
      MEDIAN 70
      MIDDLE lower amount 70 rank 4 below 1 0 2 0 through 2 0 2 1
      MIDDLE upper amount 70 rank 5 below 1 0 2 0 through 2 0 2 1
      PERCENTILE 0 amount 10 rank 1 below 0 0 0 0 through 1 0 0 0
      PERCENTILE 62.5 amount 70 rank 5 below 1 0 2 0 through 2 0 2 1
      PERCENTILE 62.51 amount 301 rank 6 below 2 0 2 1 through 2 1 2 1
      PERCENTILE 100 amount 999 rank 8 below 3 1 2 1 through 3 1 2 2
      END
      """
  })
}

test "the whole reply is what sorting gives" (claims: [FewClaims; 4], percents: [WholePercent; 2]) {
  books = in_main(amounts_of(claims))
  with_books(books, () => {
    at_once = send("ann", "FIND {percents[0]} {percents[1]}")
    if books.all(it => it.claims.is_empty()) {
      expect at_once == "ERR empty"
      return
    }

    _ = books_answer(books)
    expect receive("ann") == reply_by_sorting(books, percents.map(it => Int(it)))
  })
}

test "a median between two claims is their mean, to half a centime" {
  books = in_main([[100], [], [], [103]])
  with_books(books, () => {
    expect send("ann", "FIND median") == ""
    _ = books_answer(books)
    expect receive("ann").contains("\nMEDIAN 101.5\nMIDDLE lower amount 100 rank 1 ")
  })
}

test "a FIND needs from 1 to 200 targets in range, and some claims" {
  with_books(no_claims, () => {
    for targets in ["", "-1", "100.01", "99.999", "mean", "50 ".repeat(201)] {
      expect send("ann", "FIND {targets}") == "ERR bad"
    }

    expect send("ann", "FIND {"50 ".repeat(200)}") == "ERR empty"
  })
}

test "percentiles share their rounds, and what's been learned isn't asked again" {
  with_books(sample, () => {
    expect send("ann", "FIND 10 50 90") == ""
    for questions in books_answer(sample) {
      amounts = questions.flat_map(question => question.words().list()[2..].map(it => Text(it)))
      expect questions.size <= 15 and Set.of(amounts).size == amounts.size
    }

    _ = receive("ann")
    expect send("ann", "FIND median 90").contains("MEDIAN 70\n")
  })
}
