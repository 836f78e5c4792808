// Counting the claims under an amount.
import server/scenarios
import ./helpers {
  books_answer, books_in, figures_in, has_negative_amount, health, motor, receive, reply_with, send,
  with_books,
}
import ./models { FewClaims, Inside, amounts_of, limit, line_by_counting }

with scenarios

test "the claims under an amount take one question, of just the snapshots that have to be asked" {
  with_books(motor + health, () => {
    expect send("ann", "FIND under:300 IN motor") == ""
    one: List<Text> = ["BELOW q4 300"]
    expect books_answer(motor + health) == [one, one, one, [], [], [], [], []]
    expect receive("ann") == """
      CLAIMS 4
      SNAPSHOT german q4 2 IN motor
      SNAPSHOT french q4 1 IN motor
      SNAPSHOT italian q4 1 IN motor
      SNAPSHOT romansh q4 0 IN motor
      UNDER 300 claims 1 below 1 0 0 0
      END
      """
  })
}

test "amounts mix with percentiles and may be repeated, and their lines come in the order asked" {
  with_books(motor + health, () => {
    reply = reply_with(motor + health, "FIND under:301 75 under:0 under:301 IN motor health@q4")
    expect figures_in(reply) == """
      UNDER 301 claims 6 below 1 1 0 0 1 2 0 1
      PERCENTILE 75 amount 300 rank 6 below 1 0 0 0 1 1 0 1 through 1 1 0 0 1 2 0 1
      UNDER 0 claims 0 below 0 0 0 0 0 0 0 0
      UNDER 301 claims 6 below 1 1 0 0 1 2 0 1
      """
  })
}

test "an amount is written as a result would write it, and is one of a FIND's 200 targets" {
  with_books(motor + health, () => {
    for targets in ["under", "UNDER:5", "median {"under:5 ".repeat(200)}"] {
      expect send("ann", "FIND {targets}") == "ERR bad"
    }

    for amount in ["", "x", "12.5", "5e1", "+5", "007", "-0", "1000000000000000"] {
      expect send("ann", "FIND under:{amount}") == "ERR bad"
    }

    reply = reply_with(motor, "FIND {"under:5 ".repeat(200)}IN motor")
    expect reply.count("UNDER 5 claims 0 below 0 0 0 0\n") == 200
  })
}

test "amounts at and beside each claim get what counting gives, in two questions at most" (
  claims: [FewClaims; 8],
  other: Inside,
) {
  lists = amounts_of(claims)
  books = books_in("p0", lists[..4]) + books_in("p1", lists[4..])
  all = lists.flat_map(own => own)
  var amounts: List<Int> = [other]
  for amount in all.filter(it => -limit <= it <= limit) {
    amounts.append([amount - 1, amount, amount + 1].filter(it => -limit < it < limit))
  }

  with_books(books, () => {
    at_once = send("ann", "FIND {amounts.map(it => "under:{it}").join(" ")} IN p0 p1")
    for i, questions in books_answer(books) {
      has_negative_claim = lists[i].any(it => it < 0)
      expect questions.size <= if has_negative_claim and amounts.any(it => it < 0) { 2 } else { 1 }
      expect has_negative_claim or not has_negative_amount(questions)
    }

    lines = amounts.map(it => line_by_counting(books, it)).join("\n")
    expect figures_in(at_once + receive("ann")) == if all.is_empty() { "ERR empty" } else { lines }
  })
}
