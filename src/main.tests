// Starts and stops the real main on a simulated network and clock. What it does in between is
// tested in scenes/, which has a file for each subject.
import server/scenarios { checkpoint, send_sigterm, start }
import ./marks { Mark }
import ./terms { Count, Holding }
import ./scenes/helpers { sample, send, with_books }

with scenarios

pub fn token(role: Str) -> Text { "{role}-0123456789abcdef" }

fn region_tokens(names: [Str]) -> Text {
  "REGION_TOKENS={names.map(name => "{name}:{token(name)}").join(",")}"
}

fn settings() -> List<Text> {
  [
    "--listen",
    "127.0.0.1:8090",
    region_tokens(["german", "french", "italian", "romansh"]),
    "ANALYST_TOKENS=ann:{token("analyst")}",
  ]
}

pub fn with_server(scenario: fn()) {
  scenarios.run(main, settings: settings().map(it => it[..]), scenario)
}

// Starts the server as it would be once the German region's q4 in main had given these answers.
pub fn with_server_after(size: Count, answers: [Mark], scenario: fn()) {
  scenarios.run(() => serve_after(size, answers), settings: settings().map(it => it[..]), scenario)
}

fn serve_after(size: Count, answers: [Mark]) -> u8 {
  with Shared = survey.new() {
    holding = Holding { portfolio: "main", region: :german }
    {
      q4 = survey.change(state => state.fix_snapshot(holding, "q4", size))
      survey.change(state => state.answer(q4, answers))
      serve()
    } catch _ {
      return 1
    }
  }

  0
}

test "the server doesn't start unless each region has a token of its own" {
  with_server(() => {
    send_sigterm()
    since = checkpoint()
    three = region_tokens(["german", "french", "italian"])
    five = region_tokens(["german", "french", "italian", "romansh", "english"])
    start([each(three, five, "ANALYST_TOKENS=ann:{token("german")}")])
    expect since.exit_codes() == [2]
  })
}

test "a shutdown doesn't wait for a client that's idle or waiting" {
  with_books(sample[..2], () => {
    expect send("german", "NEXT") == "" and send("ann", "FIND 50") == ""
    since = checkpoint()
    send_sigterm()
    expect since.exit_codes() == [0]
    expect checkpoint().at - since.at < 1000
  })
}
