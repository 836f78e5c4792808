// Parses lines into requests. README.md describes the protocol.
import ./refusal { Refusal }
import ./terms { Count, SnapshotName }

pub type Request = snapshot(name: SnapshotName, size: Count)

// A connection's first line. `role` is a region's name, or "analyst".
pub data Hello { role: Text, token: Text }

pub fn parse_hello(line: Str) -> Hello? {
  ["HELLO", role, token] = line.words().list() else return none
  Hello { role, token }
}

pub fn parse(line: Str) -> Request {
  match line.words().list()[..] {
    ["SNAPSHOT", name, size] => :snapshot(parse_name(name), parse_count(size))
    ["SNAPSHOT", ..] => fail Refusal.bad
    else => fail Refusal.unknown
  }
}

fn parse_name(word: Str) -> SnapshotName { SnapshotName.of(word) else fail Refusal.bad }

fn parse_count(word: Str) -> Count {
  number = word.parse_digits(10) else fail Refusal.bad
  Count.of(number) else fail Refusal.bad
}
