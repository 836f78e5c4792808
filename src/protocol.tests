test centimes_text {
  0                      => "0"
  1                      => "0.5"
  200                    => "100"
  203                    => "101.5"
  1_999_999_999_999_997  => "999999999999998.5"
  -1                     => "-0.5"
  -2                     => "-1"
  -401                   => "-200.5"
  -1_999_999_999_999_997 => "-999999999999998.5"
}

test "an ANSWER has a name and at least one count, each of plain digits and in range" {
  expect parse("ANSWER monday 0  007 1000000000000") is :answer(name, counts)
    and name == "monday"
    and counts == [0, 7, 1_000_000_000_000]

  for bad in ["", "-1", "+1", "1.0", "1e3", "12x", "1 x", "1000000000001", "9".repeat(30)] {
    expect parse("ANSWER monday {bad}") fails :bad
  }
}

test "a percentile is read exactly, however it's spelled, and is never rounded" {
  for word in ["50", "50.", "50.000", "+50", "5e1"] {
    expect parse("FIND {word}") is :find(query, _) and query.targets == [:percentile(50)]
  }

  for word in ["50.001", "5e-3", "1e3", "NaN", "50%", "50,5"] {
    expect parse("FIND {word}") fails :bad
  }
}

test "a portfolio is split from a snapshot's name at the first @, and is only named once" {
  expect parse("FIND 50 IN motor@Q4@b health") is :find(query, _)
    and query.scope
      == [Selection { portfolio: "motor", name: "Q4@b" }, Selection { portfolio: "health" }]

  for bad in ["motor@", "@q4", "a@é", "a@{"a".repeat(65)}", "motor motor@q4", "a@1 b a@2"] {
    expect parse("FIND 50 IN {bad}") fails :bad
  }
}

test "an amount in a claim's range is read as a result writes it" (amount: ClaimAmount) {
  expect parse("FIND under:{amount}") is :find(query, _) and query.targets == [:under(amount)]
}

test "any other amount or spelling is refused" {
  for word in ["-", "00", "-07", "--5", "5.0", "5.", "1_000", "0x10", "5:6", " 5", "５"] {
    expect parse("FIND under:{word}") fails :bad
  }

  for word in ["-1000000000000000", "{Int.min_value()}", "9".repeat(30)] {
    expect parse("FIND under:{word}") fails :bad
  }
}
