// The questions that a region gets, and which of its answers are accepted.
import runtime
import server/scenarios { wait }
import ./helpers {
  Book, answer_to, books_answer, figures_in, health, in_main, motor, one_claim, receive, reply_with,
  send, start_waiting, two_claims, with_books,
}
import ./models { reply_by_sorting }

with scenarios

test "a waiting caller is woken by the change that it needs, and not by its next poll" {
  with_books(one_claim, () => {
    expect send("german", "NEXT", 10ms) == ""
    expect send("ann", "FIND 50", 10ms) == ""
    expect receive("german") == "BELOW q4 0"
  })
}

test "a contradiction is refused, and the question stays open" {
  with_books(one_claim, () => {
    expect send("german", "ANSWER q4 1") == "ERR unasked"
    expect send("ann", "FIND 50") == ""
    one_claim[0].answer_first()
    expect send("german", "NEXT") == "BELOW q4 10000000"
    expect send("german", "ANSWER q4 2") == "ERR contradiction"
    expect send("german", "ANSWER q4 1 1") == "ERR bad"
    expect send("german", "ANSWER q3 1") == "ERR stale"
    expect send("german", "ANSWER q4 1") == "OK"
    expect send("german", "ANSWER q4 1") == "ERR unasked"
  })
}

test "a count for one amount is held to that for another" {
  with_books(motor + health, () => {
    _ = reply_with(motor, "FIND under:300 IN motor")
    expect send("ann", "FIND under:500 IN motor") == ""
    expect send("motor/german", "NEXT") == "BELOW q4 500"
    expect send("motor/german", "ANSWER q4 0") == "ERR contradiction"
    expect send("motor/german", "ANSWER q4 1") == "OK"
    _ = books_answer(motor)
    expect figures_in(receive("ann")) == "UNDER 500 claims 2 below 1 1 0 0"
  })
}

test "an ANSWER is to the latest question, when a second NEXT has changed it" {
  books = in_main([[5, 2_000, 30_000_000], [], [], []])
  with_books(books, () => {
    expect send("ann", "FIND 100") == ""
    books[0].answer_first()
    expect send("german", "NEXT") == "BELOW q4 10000000"

    // Another connection answers that, so the question changes but has as many amounts.
    Book { ..books[0], connection: "twin" }.fix()
    expect send("twin", answer_to(send("twin", "NEXT"), books[0].claims)) == "OK"
    expect send("german", "NEXT") == "BELOW q4 100000000000"
    expect send("german", "ANSWER q4 3") == "OK"

    // Another analyst asks, so the question gains an amount at the front.
    expect send("german", "NEXT") == "BELOW q4 1000000000"
    start_waiting("bob", "FIND 0")
    expect send("german", "NEXT") == "BELOW q4 1000 1000000000"
    expect send("german", "ANSWER q4 3") == "ERR bad"
    expect send("german", "ANSWER q4 3 1") == "ERR contradiction"
    expect send("german", "ANSWER q4 1 3") == "OK"

    _ = books[0].answer_all()
    expect receive("ann") == reply_by_sorting(books, [100])
    expect receive("bob") == reply_by_sorting(books, [0])
  })
}

test "an IDLE or a SNAPSHOT closes the question that was open" {
  books = in_main([[5], [7], [], []])
  with_books(books, () => {
    expect send("ann", "FIND 50") == ""
    expect send("german", "NEXT") == "BELOW q4 0"
    (line, reply, refusal) = each(
      ("NEXT", "IDLE", "ERR unasked"),
      ("SNAPSHOT q4 1", "OK", "ERR unasked"),
      ("SNAPSHOT q4 2", "ERR contradiction", "ERR stale"),
    )

    wait(1m)  // The analyst's time runs out, so there's nothing more to ask.
    expect send("german", line, 31s) == reply
    expect send("german", "ANSWER q4 1") == refusal
  })
}

test "a malformed SNAPSHOT leaves the connection's snapshot and question as they were" {
  with_books(two_claims, () => {
    expect send("ann", "FIND under:500") == ""
    expect send("german", "NEXT") == "BELOW q4 500"
    expect send("german", "SNAPSHOT q5 2 DIGEST") == "ERR bad"
    expect send("german", "ANSWER q4 1") == "OK"
    expect figures_in(receive("ann")) == "UNDER 500 claims 1 below 1 0 0 0"
  })
}

test "an answer that's refused for a lack of memory can be sent again" {
  with_books(one_claim, () => {
    expect send("ann", "FIND 50") == ""
    one_claim[0].answer_first()
    expect send("german", "NEXT") == "BELOW q4 10000000"
    runtime.simulate_memory_shortage(true)
    expect send("german", "ANSWER q4 1") == "ERR busy"
    runtime.simulate_memory_shortage(false)
    expect send("german", "ANSWER q4 1") == "OK"
  })
}
