// Negative claims, and which regions may be asked about a negative amount.
import server/scenarios
import ./helpers {
  Book, books_answer, figures_in, has_negative_amount, in_main, receive, reply_with, send,
  with_books,
}
import ./models { limit, reply_by_sorting }

with scenarios

test "negative claims are sorted and counted like any other" {
  books = in_main([[-500, 7], [-200], [-100], [9]])
  with_books(books, () => {
    expect figures_in(reply_with(books, "FIND median 0")) == """
      MEDIAN -100
      MIDDLE lower amount -100 rank 3 below 1 1 0 0 through 1 1 1 0
      MIDDLE upper amount -100 rank 3 below 1 1 0 0 through 1 1 1 0
      PERCENTILE 0 amount -500 rank 1 below 0 0 0 0 through 1 0 0 0
      """
  })
}

test "a median of half a centime below zero keeps its sign" {
  books = in_main([[-1], [0], [], []])
  with_books(books, () => {
    expect figures_in(reply_with(books, "FIND median")) == """
      MEDIAN -0.5
      MIDDLE lower amount -1 rank 1 below 0 0 0 0 through 1 0 0 0
      MIDDLE upper amount 0 rank 2 below 1 0 0 0 through 1 1 0 0
      """
  })
}

test "a median between two negative claims is their mean" {
  books = in_main([[-300, 40], [-101], [], [-900]])
  with_books(books, () => {
    expect figures_in(reply_with(books, "FIND median")) == """
      MEDIAN -200.5
      MIDDLE lower amount -300 rank 2 below 0 0 0 1 through 1 0 0 1
      MIDDLE upper amount -101 rank 3 below 1 0 0 1 through 1 1 0 1
      """
  })
}

test "no question has a negative amount when the smallest claim is 0" {
  books = in_main([[0, 0], [0], [3], []])
  with_books(books, () => {
    expect send("ann", "FIND 0") == ""
    expect not books_answer(books).any(questions => has_negative_amount(questions))
    expect receive("ann")
      .ends_with("\nPERCENTILE 0 amount 0 rank 1 below 0 0 0 0 through 2 1 0 0\nEND")
  })
}

test "only a region that has counted a negative claim is asked about a negative amount" {
  books = in_main([[0, 7], [-200], [3], []])
  with_books(books, () => {
    expect send("ann", "FIND 0") == ""
    expect books_answer(books).map(it => has_negative_amount(it)) == [false, true, false, false]
    expect receive("ann") == reply_by_sorting(books, [0])

    // Its next snapshot has none, and what the earlier one counted has no part in the questions.
    expect send("french", "SNAPSHOT q5 1") == "OK"
    later = [books[0], Book { ..books[1], snapshot: "q5", claims: [200] }, books[2], books[3]]
    expect send("ann", "FIND 0") == ""
    expect not books_answer(later).any(questions => has_negative_amount(questions))
    expect receive("ann") == reply_by_sorting(later, [0])
  })
}

test "a negative amount is only put to a snapshot that has counted a claim below 0" {
  books = in_main([[0, 7], [-limit, -200, -100, 4], [3], []])
  with_books(books, () => {
    expect send("ann", "FIND under:-100") == ""
    zero = "BELOW q4 0"
    expect books_answer(books) == [[zero], [zero, "BELOW q4 -100"], [zero], []]
    expect figures_in(receive("ann")) == "UNDER -100 claims 2 below 0 2 0 0"

    expect send("ann", "FIND under:-999999999999999") == ""
    expect books_answer(books) == [[], ["BELOW q4 -999999999999999"], [], []]
    expect figures_in(receive("ann")) == "UNDER -999999999999999 claims 1 below 0 1 0 0"
  })
}

test "a snapshot that replaces one with negative claims starts at 0 again" {
  books = in_main([[-9, 5], [], [], []])
  with_books(books, () => {
    expect send("ann", "FIND under:-3") == ""
    books[0].answer_first()
    expect send("german", "NEXT") == "BELOW q4 -3"
    expect send("german", "SNAPSHOT q5 2") == "OK"
    expect Book { ..books[0], claims: [0, 5] }.answer_all() == ["BELOW q5 0"]
    expect figures_in(receive("ann")) == "UNDER -3 claims 0 below 0 0 0 0"
  })
}
