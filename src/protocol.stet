// Parses lines into requests, and writes replies. README.md describes the protocol.
import ./ending { Ending }
import ./figures { Figure, HalfCentimes, Hundredths, Percent, Target }
import ./query { Query, Scope, Selection }
import ./refusal { Refusal }
import ./search { Finding }
import ./tally { Tally }
import ./terms { ClaimAmount, Count, Digest, Holding, Portfolio, SnapshotName, main_portfolio }

const max_targets = 200  // in one FIND, so that one analyst leaves room for others

// The reply to a FIND only names portfolios if the FIND did.
pub type Wording = regions_only | with_portfolios

pub type Request =
  | snapshot(name: SnapshotName, size: Count, portfolio: Portfolio, digest: Digest?)
  | next
  | answer(snapshot: SnapshotName, counts: List<Count>)
  | find(Query, Wording)
  | portfolios

// A connection's first line. `role` is a region's name, or "analyst".
pub data Hello { role: Text, token: Text }

pub fn parse_hello(line: Str) -> Hello? {
  ["HELLO", role, token] = line.words().list() else return none
  Hello { role, token }
}

pub fn parse(line: Str) -> Request {
  // An ANSWER's counts are the numbers on its line, with none left out or moved.
  claim if succeeds and result is :answer(name, counts) {
    counts.size == line.bytes.word_list().size - 2
      and name.bytes == line.bytes.word_list()[1]
      and every i, count in counts { count == value_of_digits(line.bytes.word_list()[i + 2], 10) }
  }

  // A SNAPSHOT's size, on which every rank depends, is the number on its line.
  claim if succeeds and result is :snapshot(name, size, _, _) {
    line.bytes.word_list() is [_, named, digits, ..]
      and name.bytes == named
      and size == value_of_digits(digits, 10)
  }

  // So are its portfolio and its digest, and it only lacks those that its line does.
  claim if succeeds and result is :snapshot(_, _, portfolio, digest) {
    match line.bytes.word_list() {
      [_, _, _] => portfolio == "main" and digest is none
      [_, _, _, keyword, word] => if keyword == "IN" {
        portfolio.bytes == word and digest is none
      } else {
        portfolio == "main" and digest is some(given) and given.bytes == word
      }
      [_, _, _, _, named, _, word] =>
        portfolio.bytes == named and digest is some(given) and given.bytes == word
      else => false
    }
  }

  // One command is never taken for another.
  claim if succeeds {
    line.bytes.word_list() is [command, ..] and match result {
      :snapshot(_, _, _, _) => command == "SNAPSHOT"
      :next => command == "NEXT"
      :answer(_, _) => command == "ANSWER"
      :find(_, _) => command == "FIND"
      :portfolios => command == "PORTFOLIOS"
    }
  }

  words = line.words().list()
  match words {
    ["SNAPSHOT", name, size, ..] => {
      (portfolio, digest) = parse_snapshot_ending(words[3..])
      :snapshot(parse_name(name), parse_count(size), portfolio, digest)
    }
    ["NEXT"] => :next
    ["ANSWER", name, _, ..] => :answer(parse_name(name), words[2..].map(it => parse_count(it)))
    ["FIND", ..] => parse_find(words[1..])
    ["PORTFOLIOS"] => :portfolios
    ["SNAPSHOT" | "NEXT" | "ANSWER" | "PORTFOLIOS", ..] => fail Refusal.bad
    else => fail Refusal.unknown
  }
}

fn parse_snapshot_ending(words: [Str]) -> (Portfolio, Digest?) {
  match words {
    [] => (main_portfolio, none)
    ["IN", portfolio] => (parse_portfolio(portfolio), none)
    ["DIGEST", digest] => (main_portfolio, parse_digest(digest))
    ["IN", portfolio, "DIGEST", digest] => (parse_portfolio(portfolio), parse_digest(digest))
    else => fail Refusal.bad
  }
}

fn parse_name(word: Str) -> SnapshotName { SnapshotName.of(word) else fail Refusal.bad }

fn parse_digest(word: Str) -> Digest { Digest.of(word) else fail Refusal.bad }

fn parse_portfolio(word: Str) -> Portfolio { Portfolio.of(word) else fail Refusal.bad }

fn parse_count(word: Str) -> Count {
  number = word.parse_digits(10) else fail Refusal.bad
  Count.of(number) else fail Refusal.bad
}

fn parse_find(arguments: [Str]) -> Request {
  target_count = arguments.find("IN") else arguments.size
  if not (1 <= target_count <= max_targets) { fail Refusal.bad }
  targets = arguments[..target_count].map(it => parse_target(it))
  if target_count == arguments.size {
    return :find(Query { targets, scope: [Selection { portfolio: main_portfolio }] }, :regions_only)
  }

  named = arguments[target_count + 1..].map(it => parse_selection(it))
  :find(Query { targets, scope: Scope.of(named) else fail Refusal.bad }, :with_portfolios)
}

fn parse_selection(word: Str) -> Selection {
  (portfolio, name) = word.cut('@')
  Selection { portfolio: parse_portfolio(portfolio), name: name.map(it => parse_name(it)) }
}

fn parse_target(word: Str) -> Target {
  if word == "median" { return :median }
  if word.strip_prefix("under:") is some(amount) { return :under(parse_amount(amount)) }
  number = Hundredths.read(word) else fail Refusal.bad
  :percentile(Percent.of(number) else fail Refusal.bad)
}

// An amount has just one spelling, which is the one that a result gives it.
fn parse_amount(word: Str) -> ClaimAmount {
  number = word.to_int() else fail Refusal.bad
  if word != "{number}" { fail Refusal.bad }
  ClaimAmount.of(number) else fail Refusal.bad
}

pub fn portfolios_text(snapshots: [Frozen<Tally>]) -> Text {
  var lines = snapshots.map(it => snapshot_line(it.value, :with_portfolios))
  lines.push("END")
  lines.join("\n")
}

fn snapshot_line(source: Tally, wording: Wording) -> Text {
  holding = source.snapshot.holding
  line = "SNAPSHOT {holding.region.name} {source.snapshot.name} {source.claim_count}"
  match wording {
    :regions_only => line
    :with_portfolios => "{line} IN {holding.portfolio}"
  }
}

pub fn ending_text(ending: Ending, wording: Wording) -> Text {
  // Asking again can help after one of these and not after the other, so they're never mixed up.
  claim if ending is :displaced(_) | :timed_out(_) { result.starts_with("ERR missing ") }
  claim if ending is :full(_) { result.starts_with("ERR full ") }

  match ending {
    :empty => "ERR empty"
    :out_of_range(holdings) => "ERR range {holding_names(holdings, wording)}"
    :figures(sources, found) => result_text(sources, found, wording)
    :full(holdings) => "ERR full {holding_names(holdings, wording)}"
    :busy => "ERR busy"
    :displaced(holdings) | :timed_out(holdings) => "ERR missing {holding_names(holdings, wording)}"
  }
}

fn result_text(sources: [Frozen<Tally>], found: [Figure], wording: Wording) -> Text {
  var lines: List<Text> = ["CLAIMS {sources.sum(source => source.claim_count)}"]
  for source in sources { lines.push(snapshot_line(source.value, wording)) }
  for figure in found { lines.append(figure_lines(figure)) }

  lines.push("END")
  lines.join("\n")
}

fn holding_names(holdings: [Holding], wording: Wording) -> Text {
  names = holdings.map(holding => match wording {
    :regions_only => "{holding.region.name}"
    :with_portfolios => "{holding.portfolio}/{holding.region.name}"
  })

  names.join(" ")
}

fn figure_lines(figure: Figure) -> List<Text> {
  // Whoever reads the MEDIAN line gets exactly the median that was found.
  claim if figure is :median(mean, _, _) {
    result.size == 3
      and result[0].starts_with("MEDIAN ")
      and half_centimes_in(result[0].bytes[7..]) == mean
  }

  match figure {
    :percentile(percent, finding) => [
      "PERCENTILE {percent.text().without_trailing_zeros()} {finding_text(finding)}",
    ]
    :median(mean, lower, upper) => [
      "MEDIAN {centimes_text(mean)}",
      "MIDDLE lower {finding_text(lower)}",
      "MIDDLE upper {finding_text(upper)}",
    ]
    :under(amount, total_below, below) => [
      "UNDER {amount} claims {total_below} below {spaced(below)}",
    ]
  }
}

// Reads a number of centimes, such as "101", "101.5" or "-0.5". Zero has no sign.
spec fn half_centimes_in(word: [u8]) -> Int? {
  if not word.starts_with("-") { return unsigned_half_centimes_in(word) }
  halves = try unsigned_half_centimes_in(word[1..])
  if halves > 0 { -halves } else { none }
}

spec fn unsigned_half_centimes_in(word: [u8]) -> Int? {
  if word.starts_with("-") { return none }
  if word.ends_with(".5") { return 2 * (try parsed_int(word[..word.size - 2])) + 1 }
  2 * (try parsed_int(word))
}

fn centimes_text(halves: HalfCentimes) -> Text {
  claim half_centimes_in(result.bytes) == halves

  if halves < 0 { "-{unsigned_centimes_text(-halves)}" } else { unsigned_centimes_text(halves) }
}

fn unsigned_centimes_text(halves: Int) -> Text {
  require halves >= 0
  claim unsigned_half_centimes_in(result.bytes) == halves

  if halves % 2 == 1 { "{halves / 2}.5" } else { "{halves / 2}" }
}

fn finding_text(finding: Finding) -> Text {
  counts = "below {spaced(finding.below)} through {spaced(finding.through)}"
  "amount {finding.amount} rank {finding.rank} {counts}"
}

pub fn spaced<T: Shown>(numbers: [T]) -> Text { numbers.map(number => "{number}").join(" ") }
