// FINDs that wait for a snapshot or a count, and `ERR missing` when their time runs out.
import tasks
import server/scenarios { close, wait }
import ./helpers {
  Book, books_answer, books_in, figures_in, health, motor, receive, reply_with, sample, send,
  sign_in, start_waiting, two_claims, with_books,
}

with scenarios

test "an analyst is told which regions are missing, and can ask again" {
  with_books(sample[..2], () => {
    expect send("ann", "FIND 50") == ""
    expect send("german", "NEXT") == ""
    wait(1m)
    expect receive("german") == "IDLE"
    expect receive("ann") == "ERR missing italian romansh"

    for book in sample[2..] { book.fix() }
    expect send("ann", "FIND 50") == ""
    _ = books_answer(sample[..3])
    wait(30s)
    expect receive("ann") == "ERR missing romansh"

    expect send("ann", "FIND 50") == ""
    _ = books_answer(sample)
    expect receive("ann").contains("PERCENTILE 50 amount 70 ")
  })
}

test "a region that has hung up isn't missing if its counts settle the result" {
  with_books(two_claims, () => {
    reply = reply_with(two_claims, "FIND median")
    expect reply.contains("\nMEDIAN 500\n")
    close("german")
    expect send("ann", "FIND median", 10ms) == reply
    expect figures_in(send("ann", "FIND under:500", 10ms)) == "UNDER 500 claims 1 below 1 0 0 0"
    expect send("ann", "PORTFOLIOS").starts_with("SNAPSHOT german q4 2 IN main\n")
  })
}

test "a FIND that's waiting for a snapshot or a count doesn't hold up one that doesn't need it" {
  with_books(motor + health, () => {
    sign_in("fr", "french")
    expect send("fr", "SNAPSHOT q3 2 IN fire") == "OK"
    (other, refusal) = each(
      ("fire", "ERR missing fire/german fire/italian fire/romansh"),
      ("health", "ERR missing health/german health/french health/romansh"),
    )

    start_waiting("bob", "FIND 50 IN motor {other}")
    expect reply_with(motor, "FIND median IN motor").contains("\nMEDIAN 500\n")
    expect receive("bob") == ""
    wait(30s)
    expect receive("bob") == refusal
  })
}

test "an amount that a region never counts is missing, and holds up no other FIND" {
  with_books(motor + health, () => {
    start_waiting("bob", "FIND under:500 IN motor")
    for book in motor[..2] { book.answer_while_asked() }

    expect figures_in(reply_with(health, "FIND under:50 IN health"))
      == "UNDER 50 claims 2 below 1 1 0 0"
    expect receive("bob") == ""
    wait(30s)
    expect receive("bob") == "ERR missing motor/italian"
  })
}

const later_motor: List<Book> =
  books_in("motor", [[1000], [2000], [3000], []]).map(it => it.successor(it.claims))

test "a FIND that insists on a name waits until every region has it, and asks nothing till then" {
  with_books(motor + health, () => {
    later_motor[0].fix()
    expect send("ann", "FIND 50 IN motor@q4") == ""
    start_waiting("bob", "FIND 50 IN health motor@q5")
    _ = tasks.map(later_motor[..1] + motor[1..] + health, book => {
      for _ in 0..2 { expect send(book.connection, "NEXT", 31s) == "IDLE" }
    })

    expect receive("ann") == "ERR missing motor/german"
    expect receive("bob") == "ERR missing motor/french motor/italian motor/romansh"

    expect send("ann", "FIND 50 IN motor@q5") == ""
    for book in later_motor[1..] { book.fix() }
    _ = books_answer(later_motor)
    expect figures_in(receive("ann"))
      == "PERCENTILE 50 amount 2000 rank 2 below 1 0 0 0 through 1 1 0 0"
  })
}

test "a FIND stops when a snapshot that it insists on is replaced, and goes on if that's back" {
  with_books(motor, () => {
    expect send("ann", "FIND 50 IN motor@q4") == ""
    expect send("motor/german", "NEXT") == "BELOW q4 0"
    expect send("motor/german", "ANSWER q4 0") == "OK"
    later_motor[0].fix()
    waiting = ["newer motor/german", "motor/french"]
    expect tasks.map(waiting, name => send(name, "NEXT", 31s)) == ["IDLE", "IDLE"]

    if each(true, false) {
      expect send("motor/german", "SNAPSHOT q4 2 IN motor") == "OK"
      _ = books_answer(motor)
      expect figures_in(receive("ann"))
        == "PERCENTILE 50 amount 300 rank 2 below 1 0 0 0 through 1 1 0 0"
    } else {
      wait(30s)
      expect receive("ann") == "ERR missing motor/german"
    }
  })
}
