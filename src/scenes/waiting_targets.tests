// The limit of 1,000 waiting targets: `ERR busy`, and the FINDs that are ended to make room.
import tasks
import server/scenarios { close, wait }
import /src/main { with_server }
import ./helpers {
  books_answer, books_in, figures_in, health, motor, receive, reply_with, sample, send, sign_in,
  start_crowd, start_waiting, two_claims, with_books,
}
import ./models { reply_by_sorting }

with scenarios

test "only 1,000 targets may wait at once, and a FIND that times out gives up its share" {
  with_server(() => {
    _ = start_crowd([200; 5], "50")
    sign_in("ann", "analyst")
    for book in sample { book.fix() }
    expect send("ann", "FIND 50") == "ERR busy"
    wait(1m)
    expect send("german", "NEXT") == ""
    expect send("ann", "FIND 50") == ""
    expect receive("german") == "BELOW q4 0"
  })
}

test "a result that's already known is given, however many targets others are waiting for" {
  with_books(sample, () => {
    expect send("ann", "FIND 50") == ""
    _ = books_answer(sample)
    _ = receive("ann")

    _ = start_crowd([200; 5], "100")
    expect send("ann", "FIND 50 100") == "ERR busy"
    expect send("ann", "FIND 50") == reply_by_sorting(sample, [50])
  })
}

test "the 1,000 waiting targets are for all portfolios, and a combined one counts once" {
  others = [0, 1, 2, 3, 4].flat_map(i => books_in("p{i}", health.map(it => it.claims)))
  with_books(motor + health + others, () => {
    for i in 0..5 {
      start_waiting("analyst {i}", "FIND {"50 ".repeat(200)}IN health p{i}")
    }

    expect send("ann", "FIND 50 IN motor") == "ERR busy"
  })
}

test "each amount is one of the 1,000 waiting targets, and one that's settled needn't wait" {
  with_books(motor + health, () => {
    _ = reply_with(motor, "FIND under:400 under:600 IN motor")
    _ = start_crowd([200, 200, 200, 200, 199, 1], "under:5", "IN motor health")
    expect send("ann", "FIND under:5 IN motor") == "ERR busy"
    expect figures_in(send("ann", "FIND under:500 IN motor")) == "UNDER 500 claims 2 below 1 1 0 0"
  })
}

// ## Making room

const all_of_motr = "ERR missing motr/german motr/french motr/italian motr/romansh"

// Has motor's regions answer until they're asked nothing more, which takes seconds.
fn motor_answers() { _ = tasks.map(motor[..3], book => book.answer_while_asked()) }

test "the oldest FIND of a misspelled portfolio makes room for one that has its snapshots" {
  with_books(motor, () => {
    five = start_crowd([200; 5], "50", "IN motr")
    have_hung_up = each(false, true)
    if have_hung_up {
      for name in five { close(name) }
    }

    expect send("ann", "FIND 50 IN motr") == "ERR busy"
    if not have_hung_up { expect five.all(it => receive(it) == "") }

    expect send("ann", "FIND median IN motor", 10ms) == ""
    if not have_hung_up {
      expect five.map(it => receive(it)) == [all_of_motr, "", "", "", ""]
    }

    motor_answers()
    expect receive("ann").contains("\nMEDIAN 500\n")

    if not have_hung_up {
      wait(45s)
      expect five.all(it => receive(it) == "")
      wait(10s)
      expect five[1..].all(it => receive(it) == all_of_motr)
    }
  })
}

test "no FIND is ended unless that makes room, and never one that has its snapshots" {
  with_books(motor + books_in("health", motor.map(it => it.claims)), () => {
    five = start_crowd([200, 200, 200, 200, 199], "50", "IN health")
    start_waiting("bob", "FIND 50 IN motr")
    expect send("ann", "FIND 25 75 IN motor") == "ERR busy"
    expect receive("bob") == ""

    expect send("ann", "FIND 25 IN motor", 10ms) == ""
    expect receive("bob") == all_of_motr
    motor_answers()
    expect receive("ann").contains("\nPERCENTILE 25 amount 100 ")
    expect five.all(it => receive(it) == "")
  })
}

test "a FIND makes room too, once the name that it insists on has been replaced" {
  with_books(two_claims, () => {
    start_waiting("bob", "FIND 50 IN main@q4")
    five = start_crowd([200, 200, 200, 200, 199], "50", "IN motr")
    expect send("german", "SNAPSHOT q5 2") == "OK"
    expect send("ann", "FIND 25 75", 10ms) == ""
    expect receive("bob") == "ERR missing main/german"
    expect five.map(it => receive(it)) == [all_of_motr, "", "", "", ""]
    expect receive("ann") == ""
    expect send("german", "NEXT") == "BELOW q5 0"
  })
}

test "analysts who need room at once end just enough FINDs between them" {
  with_books(motor, () => {
    five = start_crowd([200; 5], "50", "IN motr")
    three = ["bob", "cat", "dan"]
    for name in three { sign_in(name, "analyst") }
    (replies, _) = simulate(
      only: [],
      () => tasks.all(
        () => tasks.map(three, name => send(name, "FIND {"under:300 ".repeat(100)}IN motor", 30s)),
        () => {
          wait(5s)
          motor_answers()
        },
      ),
    )

    expect replies.all(it => it.count("UNDER 300 claims 1 below 1 0 0 0\n") == 100)
    expect five.map(it => receive(it)) == [all_of_motr, all_of_motr, "", "", ""]
  })
}
