// Fixing a snapshot again, replacing it, and going back to it.
import tasks
import server/scenarios { wait }
import /src/main { with_server }
import ./helpers {
  Book, answer_to, books_answer, books_in, in_main, one_claim, receive, reply_with, sample, send,
  sign_in, two_claims, with_books,
}
import ./models { line_by_counting, reply_by_sorting }

with scenarios

test "a region can repeat its snapshot or replace it, but can't change its size" {
  with_server(() => {
    sign_in("de", "german")
    expect send("de", "SNAPSHOT q4 5") == "OK"

    sign_in("de again", "german")
    expect send("de again", "SNAPSHOT q4 5") == "OK"
    expect send("de again", "SNAPSHOT q4 6") == "ERR contradiction"
    expect send("de again", "SNAPSHOT q5 6") == "OK"

    sign_in("fr", "french")
    expect send("fr", "SNAPSHOT q5 0") == "OK"
  })
}

test "a region that calls in again with the same snapshot is held to its earlier counts" {
  books = in_main([[5], [20_000], [], []])
  with_books(books, () => {
    expect send("ann", "FIND 50") == ""
    books[0].answer_first()
    books[1].answer_first()
    for name in ["german", "french"] {
      expect send(name, "NEXT") == "BELOW q4 10000000"
      expect send(name, "ANSWER q4 1") == "OK"
    }

    expect send("german", "NEXT") == "BELOW q4 1000"
    sign_in("twin", "german")
    expect send("twin", "NEXT") == "ERR stale"
    expect send("twin", "SNAPSHOT q4 1") == "OK"
    expect send("twin", "NEXT") == "BELOW q4 1000"
    expect send("twin", "ANSWER q4 1") == "OK"
    expect send("german", "ANSWER q4 0") == "ERR contradiction"
  })
}

test "a snapshot that's replaced during a search has no part in the result" {
  with_books(sample, () => {
    expect send("ann", "FIND 100") == ""
    for book in sample {
      expect send(book.connection, answer_to(send(book.connection, "NEXT"), book.claims)) == "OK"
    }

    question = send("romansh", "NEXT")
    newer = sample[3].successor([1, 50_000_000])
    newer.fix()
    expect send("romansh", answer_to(question, sample[3].claims)) == "ERR stale"
    expect send("romansh", "NEXT") == "ERR stale"

    _ = tasks.all(() => books_answer(sample[..3]), () => newer.answer_all())
    expect receive("ann").ends_with("""
      SNAPSHOT romansh q5 2
      PERCENTILE 100 amount 50000000 rank 8 below 3 1 2 1 through 3 1 2 2
      END
      """)
  })
}

test "a connection can't answer for a later snapshot that reuses a forgotten name" {
  with_books(one_claim, () => {
    expect send("ann", "FIND 50") == ""
    one_claim[0].answer_first()
    expect send("german", "NEXT") == "BELOW q4 10000000"

    sign_in("newer", "german")
    for day in 0..11 { expect send("newer", "SNAPSHOT day-{day} 1") == "OK" }
    expect send("newer", "SNAPSHOT q4 1") == "OK"
    expect send("german", "ANSWER q4 1") == "ERR stale"
    expect send("german", "NEXT") == "ERR stale"

    newer = Book { ..one_claim[0], connection: "newer", claims: [30_000_000] }
    _ = newer.answer_all()
    expect receive("ann") == reply_by_sorting([newer] + one_claim[1..], [50])
  })
}

test "a connection carries on when its region goes back to a snapshot that's remembered" {
  with_books(one_claim, () => {
    expect send("ann", "FIND 50") == ""
    one_claim[0].answer_first()
    expect send("german", "NEXT") == "BELOW q4 10000000"

    sign_in("newer", "german")
    for day in 0..10 { expect send("newer", "SNAPSHOT day-{day} 1") == "OK" }
    expect send("german", "ANSWER q4 1") == "ERR stale"
    expect send("newer", "SNAPSHOT q4 1") == "OK"
    expect send("german", "ANSWER q4 1") == "OK"
  })
}

// ## Digests

test "a name that's current or remembered is refused with another digest, or with none" {
  german = Book { ..two_claims[0], digest: "a" }
  with_books([german] + two_claims[1..], () => {
    expect reply_with([german], "FIND 0").contains("\nPERCENTILE 0 amount 100 ")

    sign_in("second", "german")
    expect send("second", "SNAPSHOT q4 2 DIGEST b") == "ERR contradiction"
    expect send("second", "SNAPSHOT q4 2") == "ERR contradiction"
    expect send("second", "NEXT") == "ERR stale"
    first = reply_with([german], "FIND median")
    expect first.contains("\nMEDIAN 500\n")

    expect send("second", "SNAPSHOT q4b 2 DIGEST b") == "OK"
    corrected = Book { ..german, connection: "second", claims: [400, 700] }
    expect reply_with([corrected], "FIND median").contains("\nMEDIAN 550\n")

    expect send("second", "SNAPSHOT q4 2 DIGEST b") == "ERR contradiction"
    expect send("second", "SNAPSHOT q4 2 DIGEST a") == "OK"
    expect send("ann", "FIND median") == first
    expect send("second", "NEXT", 31s) == "IDLE"

    expect send("french", "SNAPSHOT q4 0 DIGEST a") == "ERR contradiction"
    expect send("french", "SNAPSHOT q4 0") == "OK"
  })
}

test "a name may have another digest once it's forgotten, and its old connection is then stale" {
  with_books([Book { ..two_claims[0], digest: "a" }], () => {
    sign_in("second", "german")
    for day in 1..=10 { expect send("second", "SNAPSHOT d{day} 2") == "OK" }
    expect send("second", "SNAPSHOT q4 2 DIGEST b") == "ERR contradiction"
    expect send("second", "SNAPSHOT d11 2") == "OK"
    expect send("second", "SNAPSHOT q4 2 DIGEST b") == "OK"
    expect send("german", "NEXT") == "ERR stale"
  })
}

test "a digest is one word at the end of a SNAPSHOT, and belongs to its portfolio" {
  with_books([], () => {
    sign_in("de", "german")
    expect send("de", "SNAPSHOT q4 2 IN motor DIGEST a") == "OK"
    expect send("de", "SNAPSHOT q4 2 IN health DIGEST b") == "OK"
    expect send("ann", "PORTFOLIOS") == """
      SNAPSHOT german q4 2 IN health
      SNAPSHOT german q4 2 IN motor
      END
      """

    for word in ["", "a b", "a IN motor", "a DIGEST a", "é", "a".repeat(65)] {
      expect send("de", "SNAPSHOT q5 2 DIGEST {word}") == "ERR bad"
    }

    for ending in ["digest a", "IN DIGEST a", "IN motor DIGEST", "IN motor digest a"] {
      expect send("de", "SNAPSHOT q5 2 {ending}") == "ERR bad"
    }

    for i, word in ["IN", "DIGEST", "~".repeat(64)] {
      expect send("de", "SNAPSHOT s{i} 2 DIGEST {word}") == "OK"
    }
  })
}

test "no question or result shows a digest" {
  with_books(sample.map(it => Book { ..it, digest: "secret" }), () => {
    expect send("ann", "FIND 50") == ""
    expect not books_answer(sample).any(questions => questions.any(it => it.contains("secret")))
    expect receive("ann") == reply_by_sorting(sample, [50])
  })
}

// ## Races with a replacement

// A FIND's reply, and all of a race's books as they stood for that reply.
type Raced { reply: Text, books: List<Book> }

// Has an analyst for each line send it at once, while the books answer. After `delay`, the Romansh
// region replaces its snapshot in the first portfolio. `simulate` runs this many times, with the
// server's tasks in different orders.
fn race_with_replacement(books: [Book], lines: [Str], delay: Duration) -> List<Raced> {
  newer = books[3].successor([9])
  for i in 0..lines.size { sign_in("analyst {i}", "analyst") }
  sign_in(newer.connection, newer.region)
  (replies, _, _) = simulate(
    only: [],
    () => tasks.all(
      () => tasks.map_index(lines.size, i => send("analyst {i}", lines[i], 1m)),
      () => tasks.map(books, book => book.answer_while_asked(is_replaced: book == books[3])),
      () => {
        wait(delay)
        expect send(newer.connection, newer.snapshot_line()) == "OK"
        newer.answer_while_asked()
      },
    ),
  )

  replies.map(reply => {
    romansh = if reply.contains("romansh q5") { newer } else { books[3] }
    Raced { reply, books: books[..3] + [romansh] + books[4..] }
  })
}

test "analysts who ask at once, while a snapshot is replaced, each get one snapshot's result" {
  books = in_main([[1, 2], [3], [4], [5]])
  with_books(books, () => {
    delay = 200ms * each(0..15)  // from before the first round until after the last
    for raced in race_with_replacement(books, ["FIND 100", "FIND 100"], delay) {
      expect raced.reply == reply_by_sorting(raced.books, [100])
    }
  })
}

test "analysts who count at once, while a snapshot is replaced, get the named snapshots' counts" {
  books = in_main([[1, 2], [3], [4], [5]])
  with_books(books, () => {
    lines = ["FIND under:6", "FIND 100 under:6"]
    for raced in race_with_replacement(books, lines, 300ms * each(0..10)) {
      expect raced.reply.ends_with("\n{line_by_counting(raced.books, 6)}\nEND")
    }
  })
}

test "FINDs that overlap run at once, while a snapshot that two of them share is replaced" {
  fire = books_in("fire", [[1, 2], [3], [], [5]])
  hail = books_in("hail", [[4], [], [7], []])
  with_books(fire + hail, () => {
    lines = ["FIND 100 IN fire", "FIND 100 IN hail", "FIND 100 IN fire hail"]
    raced = race_with_replacement(fire + hail, lines, 300ms * each(0..10))
    expect raced[0].reply == reply_by_sorting(raced[0].books[..4], [100])
    expect raced[1].reply == reply_by_sorting(hail, [100])
    expect raced[2].reply == reply_by_sorting(raced[2].books, [100])
  })
}
