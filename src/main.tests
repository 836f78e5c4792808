// These tests run the real main on a simulated network and clock.
import server/scenarios { checkpoint, send_sigterm, start, write_bytes }

with scenarios

fn token(role: Str) -> Text { "{role}-0123456789abcdef" }

fn region_tokens(names: [Str]) -> Text {
  "REGION_TOKENS={names.map(name => "{name}:{token(name)}").join(",")}"
}

fn with_server(scenario: fn()) {
  settings: List<Text> = [
    "--listen",
    "127.0.0.1:8090",
    region_tokens(["german", "french", "italian", "romansh"]),
    "ANALYST_TOKENS=ann:{token("analyst")}",
  ]
  scenarios.run(main, settings: settings.map(it => it[..]), scenario)
}

// Sends a line on the named connection, which stays open, and returns what arrives within a second.
fn send(connection: Str, line: Str) -> Text {
  write_bytes(connection, "{line}\n", 1s).bytes().utf8_lossy().trim_end()
}

fn sign_in(connection: Str, role: Str) {
  expect send(connection, "HELLO {role} {token(role)}") == "OK"
}

test "a region can repeat its snapshot or replace it, but can't change its size" {
  with_server(() => {
    sign_in("de", "german")
    expect send("de", "SNAPSHOT monday 5") == "OK"

    sign_in("de again", "german")
    expect send("de again", "SNAPSHOT monday 5") == "OK"
    expect send("de again", "SNAPSHOT monday 6") == "ERR contradiction"
    expect send("de again", "SNAPSHOT tuesday 6") == "OK"

    sign_in("fr", "french")
    expect send("fr", "SNAPSHOT tuesday 0") == "OK"
  })
}

test "a caller without its own token is sent away" {
  with_server(() => {
    for i, line in [
      "SNAPSHOT monday 5",
      "HELLO german",
      "HELLO german wrong",
      "HELLO german {token("french")}",
      "HELLO german {token("analyst")}",
      "HELLO analyst {token("german")}",
    ] {
      reply = write_bytes("caller {i}", "{line}\nSNAPSHOT monday 5\n", 1s)
      expect reply.bytes() == "ERR denied\n" and reply.is_closed()
    }
  })
}

test "each role has its own commands" {
  with_server(() => {
    sign_in("ann", "analyst")
    expect send("ann", "SNAPSHOT monday 5") == "ERR denied"
  })
}

test "a bad argument is refused, and an unknown command or a long line ends the connection" {
  with_server(() => {
    sign_in("de", "german")
    for arguments in ["a", "a -1", "a 1000000000001", "é 1", "{"a".repeat(65)} 1", "a 1 1"] {
      expect send("de", "SNAPSHOT {arguments}") == "ERR bad"
    }

    unknown = write_bytes("de", "SORT\nSNAPSHOT monday 5\n", 1s)
    expect unknown.bytes() == "ERR unknown\n" and unknown.is_closed()

    sign_in("fr", "french")
    expect send("fr", "a".repeat(33_000)) == "ERR too_long"
  })
}

test "the server doesn't start unless each region has a token of its own" {
  with_server(() => {
    send_sigterm()
    since = checkpoint()
    three = region_tokens(["german", "french", "italian"])
    five = region_tokens(["german", "french", "italian", "romansh", "english"])
    start([each(three, five, "ANALYST_TOKENS=ann:{token("german")}")])
    expect since.exit_codes() == [2]
  })
}

test "a shutdown doesn't wait for an idle client" {
  with_server(() => {
    sign_in("de", "german")
    since = checkpoint()
    send_sigterm()
    expect since.exit_codes() == [0]
    expect checkpoint().at - since.at < 1000
  })
}
