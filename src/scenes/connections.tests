// Signing in, what each role may do, and how lines are read.
import server/scenarios { close, wait, write_bytes }
import /src/main { token, with_server }
import ./helpers {
  Book, figures_in, in_main, receive, reply_with, send, sign_in, two_claims, with_books,
}
import ./models { reply_by_sorting }

with scenarios

test "a caller without its own token is sent away" {
  with_server(() => {
    for i, line in [
      "SNAPSHOT q4 5",
      "HELLO german",
      "HELLO german wrong",
      "HELLO german {token("french")}",
      "HELLO german {token("analyst")}",
      "HELLO analyst {token("german")}",
    ] {
      reply = write_bytes("caller {i}", "{line}\nSNAPSHOT q4 5\n", 1s)
      expect reply.bytes() == "ERR denied\n" and reply.is_closed()
    }
  })
}

test "a caller has a minute to sign in, and then may be silent for ten" {
  with_server(() => {
    expect receive("stranger") == ""
    sign_in("de", "german")
    wait(61s)
    expect write_bytes("stranger", "", 1s).is_closed()
    wait(8m)
    expect send("de", "SNAPSHOT q4 5") == "OK"
    wait(11m)
    expect write_bytes("de", "", 1s).is_closed()
  })
}

test "each role has its own commands" {
  with_server(() => {
    sign_in("ann", "analyst")
    for line in ["SNAPSHOT q4 5", "NEXT", "ANSWER q4 1"] {
      expect send("ann", line) == "ERR denied"
    }

    sign_in("de", "german")
    expect send("de", "FIND 50") == "ERR denied"
  })
}

test "a bad argument is refused, and an unknown command or a long line ends the connection" {
  with_server(() => {
    sign_in("de", "german")
    for arguments in ["a", "a -1", "a 1000000000001", "é 1", "{"a".repeat(65)} 1", "a 1 1"] {
      expect send("de", "SNAPSHOT {arguments}") == "ERR bad"
    }

    unknown = write_bytes("de", "SORT\nSNAPSHOT q4 5\n", 1s)
    expect unknown.bytes() == "ERR unknown\n" and unknown.is_closed()

    sign_in("fr", "french")
    expect send("fr", "a".repeat(33_000)) == "ERR too_long"
  })
}

test "a line has 30 seconds in all, and a HELLO has 1 KB" {
  with_server(() => {
    sign_in("de", "german")
    expect not write_bytes("de", "SNAPSHOT ", 25s).is_closed()
    ending = write_bytes("de", "q4 ", 10s)
    expect ending.bytes() == "" and ending.is_closed()

    hello = "HELLO german {token("german")}"
    expect send("longest", hello.pad_end(1_024)) == "OK"
    expect send("too long", hello.pad_end(1_025)) == "ERR too_long"
  })
}

test "a line that's cut short by a hang-up or a silence is never taken as a count" {
  books = in_main([List.filled(123, 5) + [30_000_000], [], [], []])
  with_books(books, () => {
    expect send("ann", "FIND 100") == ""
    books[0].answer_first()
    expect send("german", "NEXT") == "BELOW q4 10000000"
    start_of_line = each("ANSWER q4 12", "ANSWER q4 12\r")
    expect write_bytes("german", start_of_line, 1s).bytes() == ""
    if each(true, false) {
      close("german")
    } else {
      ending = write_bytes("german", "", 40s)
      expect ending.bytes() == "" and ending.is_closed()
    }

    // The count is still owed, and the true one doesn't contradict anything.
    again = Book { ..books[0], connection: "again" }
    again.fix()
    expect send("again", "NEXT") == "BELOW q4 10000000"
    expect send("again", "ANSWER q4 123") == "OK"
    _ = again.answer_all()
    expect receive("ann") == reply_by_sorting(books, [100])
  })
}

test "a count that arrives in two pieces is taken whole" {
  books = in_main([List.filled(123, 5) + [30_000_000], [], [], []])
  with_books(books, () => {
    expect send("ann", "FIND 50") == ""
    books[0].answer_first()
    expect send("german", "NEXT") == "BELOW q4 10000000"
    expect write_bytes("german", "ANSWER q4 12", 5s).bytes() == ""
    expect send("german", "3") == "OK"
    _ = books[0].answer_all()
    expect receive("ann") == reply_by_sorting(books, [50])
  })
}

test "any white space separates a line's words, and a result respells its percentiles" {
  with_books(two_claims, () => {
    expect figures_in(reply_with(two_claims, "FIND\t+50  5e1 50.010\r")) == """
      PERCENTILE 50 amount 100 rank 1 below 0 0 0 0 through 1 0 0 0
      PERCENTILE 50 amount 100 rank 1 below 0 0 0 0 through 1 0 0 0
      PERCENTILE 50.01 amount 900 rank 2 below 1 0 0 0 through 2 0 0 0
      """
  })
}
