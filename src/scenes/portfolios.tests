// Keeping portfolios apart, listing them, and searching several together.
import server/scenarios
import /src/main { with_server }
import ./helpers {
  books_answer, books_in, figures_in, has_negative_amount, health, in_main, motor, receive,
  reply_with, send, sign_in, with_books,
}
import ./models { FewClaims, WholePercent, amounts_of, reply_by_sorting }

with scenarios

test "a snapshot is only contradicted or replaced within its own portfolio" {
  with_books(motor + health, () => {
    sign_in("de", "german")
    expect send("de", "SNAPSHOT q4 3 IN motor") == "ERR contradiction"
    expect send("de", "SNAPSHOT q4 3 IN fire") == "OK"
    expect send("de", "SNAPSHOT q4 4") == "OK"
    expect send("de", "SNAPSHOT q4 5 IN main") == "ERR contradiction"

    expect send("de", "SNAPSHOT q5 1 IN motor") == "OK"
    expect send("motor/german", "NEXT") == "ERR stale"
    expect send("health/german", "NEXT", 31s) == "IDLE"
  })
}

test "a SNAPSHOT names one portfolio, of up to 32 small letters, digits and hyphens" {
  with_server(() => {
    sign_in("de", "german")
    for portfolio in ["", "Motor", "motor health", "motor@q4", "a_b", "a/b", "é", "a".repeat(33)] {
      expect send("de", "SNAPSHOT q4 2 IN {portfolio}") == "ERR bad"
    }

    expect send("de", "SNAPSHOT q4 2 in motor") == "ERR bad"
    for portfolio in ["-", "in", "az-09", "a".repeat(32)] {
      expect send("de", "SNAPSHOT IN 2 IN {portfolio}") == "OK"
    }
  })
}

test "each region may use 100 portfolios, and main is one like any other" {
  with_books(motor + health, () => {
    sign_in("de", "german")
    for i in 1..=98 { expect send("de", "SNAPSHOT q4 1 IN p{i}") == "OK" }
    expect send("de", "SNAPSHOT q4 1 IN p99") == "ERR full"
    expect send("de", "NEXT") == "ERR stale"
    expect send("de", "SNAPSHOT q4 1") == "ERR full"
    expect send("de", "SNAPSHOT q5 1 IN p98") == "OK"

    sign_in("fr", "french")
    expect send("fr", "SNAPSHOT q4 1 IN p99") == "OK"
    expect send("fr", "SNAPSHOT q4 1") == "OK"
    for i in 1..=96 { expect send("fr", "SNAPSHOT q4 1 IN p{i}") == "OK" }
    expect send("fr", "SNAPSHOT q4 1 IN p97") == "ERR full"
  })
}

test "PORTFOLIOS gives an analyst every current snapshot, by portfolio and then by region" {
  with_books(motor + health, () => {
    sign_in("fr", "french")
    expect send("fr", "SNAPSHOT q2 7 IN fire") == "OK"
    expect send("fr", "SNAPSHOT q3 2 IN fire") == "OK"
    expect send("fr", "PORTFOLIOS") == "ERR denied"
    for caller in ["ann", "fr"] { expect send(caller, "PORTFOLIOS motor") == "ERR bad" }
    expect send("ann", "PORTFOLIOS") == """
      SNAPSHOT french q3 2 IN fire
      SNAPSHOT german q4 1 IN health
      SNAPSHOT french q4 2 IN health
      SNAPSHOT italian q4 0 IN health
      SNAPSHOT romansh q4 1 IN health
      SNAPSHOT german q4 2 IN motor
      SNAPSHOT french q4 1 IN motor
      SNAPSHOT italian q4 1 IN motor
      SNAPSHOT romansh q4 0 IN motor
      END
      """
  })
}

test "PORTFOLIOS goes by ASCII and names main, whatever order the regions called in" {
  with_books([], () => {
    expect send("ann", "PORTFOLIOS") == "END"
    for name in ["french", "german"] {
      sign_in(name, name)
      expect send(name, "SNAPSHOT q4 1") == "OK"
    }

    for name in ["p2", "p10", "p-1", "p"] {
      expect send("german", "SNAPSHOT q4 1 IN {name}") == "OK"
    }

    expect send("ann", "PORTFOLIOS") == """
      SNAPSHOT german q4 1 IN main
      SNAPSHOT french q4 1 IN main
      SNAPSHOT german q4 1 IN p
      SNAPSHOT german q4 1 IN p-1
      SNAPSHOT german q4 1 IN p10
      SNAPSHOT german q4 1 IN p2
      END
      """
  })
}

test "a FIND without IN is about main, and no other portfolio is asked anything" {
  books = in_main([[5], [6], [7], [8]])
  with_books(motor + health + books, () => {
    for book in motor + health { expect send(book.connection, "NEXT") == "" }

    figure = "PERCENTILE 50 amount 6 rank 2 below 1 0 0 0 through 1 1 0 0"
    expect figures_in(reply_with(books, "FIND 50")) == figure
    for suffix in ["", " IN main"] {
      reply = send("ann", "FIND 50{suffix}")
      expect figures_in(reply) == figure and reply.contains("\nSNAPSHOT german q4 1{suffix}\n")
    }

    for book in motor + health { expect receive(book.connection) == "IDLE" }
  })
}

test "an amount without IN is about main" {
  books = in_main([[5], [6], [7], [8]])
  with_books(motor + health + books, () => {
    expect send("ann", "FIND under:7") == ""
    _ = books_answer(books)
    expect receive("ann") == """
      CLAIMS 4
      SNAPSHOT german q4 1
      SNAPSHOT french q4 1
      SNAPSHOT italian q4 1
      SNAPSHOT romansh q4 1
      UNDER 7 claims 2 below 1 1 0 0
      END
      """
  })
}

test "a FIND sorts the claims of its portfolios together, and lists them in the order asked" {
  with_books(motor + health, () => {
    reply = reply_with(motor + health, "FIND median 75 IN motor health")
    expect reply == """
      CLAIMS 8
      SNAPSHOT german q4 2 IN motor
      SNAPSHOT french q4 1 IN motor
      SNAPSHOT italian q4 1 IN motor
      SNAPSHOT romansh q4 0 IN motor
      SNAPSHOT german q4 1 IN health
      SNAPSHOT french q4 2 IN health
      SNAPSHOT italian q4 0 IN health
      SNAPSHOT romansh q4 1 IN health
      MEDIAN 200
      MIDDLE lower amount 100 rank 4 below 0 0 0 0 1 1 0 1 through 1 0 0 0 1 1 0 1
      MIDDLE upper amount 300 rank 5 below 1 0 0 0 1 1 0 1 through 1 1 0 0 1 2 0 1
      PERCENTILE 75 amount 300 rank 6 below 1 0 0 0 1 1 0 1 through 1 1 0 0 1 2 0 1
      END
      """

    expect send("ann", "FIND median 75 IN motor health") == reply
    expect books_answer(motor + health).all(it => it.is_empty())
    expect figures_in(send("ann", "FIND 75 IN health motor@q4"))
      == "PERCENTILE 75 amount 300 rank 6 below 1 1 0 1 1 0 0 0 through 1 2 0 1 1 1 0 0"
    expect figures_in(reply_with(motor, "FIND 50 IN motor"))
      == "PERCENTILE 50 amount 300 rank 2 below 1 0 0 0 through 1 1 0 0"
  })
}

test "a FIND names from 1 to 10 different portfolios, after its 1 to 200 targets" {
  with_books(motor + health, () => {
    ten = "a b c d e f g h median 50"
    for portfolios in ["", "Motor", "motor health motor", "motor IN health", "{ten} k"] {
      expect send("ann", "FIND 50 IN {portfolios}") == "ERR bad"
    }

    for arguments in ["IN motor", "50 in motor", "{"50 ".repeat(201)}IN motor"] {
      expect send("ann", "FIND {arguments}") == "ERR bad"
    }

    reply = send("ann", "FIND {"50 ".repeat(200)}IN {ten}", 61s)
    expect reply.starts_with("ERR missing a/german a/french a/italian a/romansh b/german ")
    expect reply.words().count() == 42
  })
}

test "each mix of portfolios gets what sorting gives, and no count is asked for twice" (
  claims: [[FewClaims; 4]; 3],
  percent: WholePercent,
) {
  set_time_limit(120s)
  portfolios = List.filled_by(3, i => books_in("p{i}", amounts_of(claims[i])))
  books = portfolios.flat_map(it => it)
  with_books(books, () => {
    var asked = Set<(Int, Text)>()
    mixes: List<List<Int>> = [[2, 0], [0], [0, 1, 2]]
    for mix in mixes {
      included = mix.flat_map(i => portfolios[i])
      at_once = send("ann", "FIND {percent} IN {mix.map(i => "p{i}").join(" ")}")
      for i, questions in books_answer(books) {
        expect questions.size <= if included.has(books[i]) { 56 } else { 0 }
        for question in questions { expect asked.add((i, question)) }
        expect books[i].claims.any(it => it < 0) or not has_negative_amount(questions)
      }

      reply = at_once + receive("ann")
      is_empty = included.all(book => book.claims.is_empty())
      expect reply == if is_empty { "ERR empty" } else { reply_by_sorting(included, [percent]) }
    }
  })
}
