// What all the scenes share. A scene runs the real server on a simulated network and clock, and
// talks to it as regions and analysts would.
import tasks
import server/scenarios { write_bytes }
import /src/main { token, with_server }

// ## Connections

// Sends a line on the named connection, which stays open, and returns what arrives in time.
pub fn send(connection: Str, line: Str, timeout: Duration = 1s) -> Text {
  write_bytes(connection, "{line}\n", timeout).bytes().utf8_lossy().trim_end()
}

pub fn receive(connection: Str) -> Text {
  write_bytes(connection, "", 100ms).bytes().utf8_lossy().trim_end()
}

pub fn sign_in(connection: Str, role: Str) {
  expect send(connection, "HELLO {role} {token(role)}") == "OK"
}

// ## Regions

const region_names: List<Text> = ["german", "french", "italian", "romansh"]

// One region's snapshot of its claims in one portfolio, and the connection that speaks for it.
pub data Book {
  connection: Text,
  region: Text,
  portfolio: Text,
  claims: List<Int>,
  snapshot: Text = "q4",
  digest: Text? = none,
}

// Gives each region in turn its claims. A connection's name is like "motor/german", or in main just
// "german".
pub fn books_in(portfolio: Str, claims: [List<Int>]) -> List<Book> {
  List.filled_by(claims.size, i => Book {
    connection: if portfolio == "main" { region_names[i] } else { "{portfolio}/{region_names[i]}" },
    region: region_names[i],
    portfolio,
    claims: claims[i],
  })
}

pub fn in_main(claims: [List<Int>]) -> List<Book> { books_in("main", claims) }

pub const sample: List<Book> = in_main([[10, 500, 70], [301], [20, 41], [999, 70]])
pub const no_claims: List<Book> = in_main([[], [], [], []])
pub const one_claim: List<Book> = in_main([[5], [], [], []])
pub const two_claims: List<Book> = in_main([[100, 900], [], [], []])
pub const motor: List<Book> = books_in("motor", [[100, 900], [300], [700], []])
pub const health: List<Book> = books_in("health", [[20], [40, 300], [], [60]])

// The region's next snapshot, on a connection of its own with a name like "newer german".
pub fn Book.successor(self, claims: [Int]) -> Book {
  Book { ..self, connection: "newer {@connection}", claims, snapshot: "q5" }
}

pub fn Book.snapshot_line(self) -> Text {
  var line = "SNAPSHOT {@snapshot} {@claims.size}"
  if @portfolio != "main" { line.add(" IN {@portfolio}") }
  if @digest is some(word) { line.add(" DIGEST {word}") }
  line
}

// Signs the region in, and fixes its snapshot.
pub fn Book.fix(self) {
  sign_in(@connection, @region)
  expect send(@connection, @snapshot_line()) == "OK"
}

// Starts the scenario with these snapshots fixed, and an analyst signed in on the connection "ann".
pub fn with_books(books: [Book], scenario: fn()) {
  with_server(() => {
    sign_in("ann", "analyst")
    for book in books { book.fix() }
    scenario()
  })
}

// Returns the truthful answer to a line that begins with BELOW.
pub fn answer_to(question: Str, claims: [Int]) -> Text {
  words = question.words().list()
  ["BELOW", snapshot, _, ..] = words else panic("that isn't a question")
  amounts = words[2..].map(word => word.to_int() else panic("that isn't an amount"))
  counts = amounts.map(amount => "{claims.count(it => it < amount)}")
  "ANSWER {snapshot} {counts.join(" ")}"
}

// Answers the first question of a search, which is for the number of negative claims.
pub fn Book.answer_first(self) {
  expect send(@connection, "NEXT") == "BELOW q4 0"
  expect send(@connection, answer_to("BELOW q4 0", @claims)) == "OK"
}

// Answers truthfully until there are no more questions, and returns those that it was asked.
pub fn Book.answer_all(self) -> List<Text> {
  var questions = List<Text>()
  loop {
    question = send(@connection, "NEXT", 31s)
    if question == "IDLE" { return questions }
    expect send(@connection, answer_to(question, @claims)) == "OK"
    questions.push(question)
  }
}

// Answers truthfully until it's told that its snapshot was replaced, if that's to happen, or else
// until two seconds pass with no question.
pub fn Book.answer_while_asked(self, is_replaced: Bool = false) {
  loop {
    question = send(@connection, "NEXT", if is_replaced { 31s } else { 2s })
    if question == "" and not is_replaced { return }
    if is_replaced and question == "ERR stale" { return }
    reply = send(@connection, answer_to(question, @claims))
    if is_replaced and reply == "ERR stale" { return }
    expect reply == "OK"
  }
}

// Has all the books answer at once, and returns each one's questions.
pub fn books_answer(books: [Book]) -> List<List<Text>> {
  tasks.map(books, book => book.answer_all())
}

pub fn has_negative_amount(questions: [Text]) -> Bool { questions.any(it => it.contains(" -")) }

// ## Analysts

// Sends a FIND that these snapshots answer truthfully, and returns its reply.
pub fn reply_with(books: [Book], line: Str) -> Text {
  at_once = send("ann", line)
  _ = books_answer(books)
  at_once + receive("ann")
}

// Returns a reply without its CLAIMS, SNAPSHOT and END lines.
pub fn figures_in(reply: Str) -> Text {
  reply.lines().filter(line => line.cut(' ').0 is not "CLAIMS" | "SNAPSHOT" | "END").join("\n")
}

// Has a new analyst of this name send a FIND that has to wait.
pub fn start_waiting(analyst: Str, line: Str) {
  sign_in(analyst, "analyst")
  expect send(analyst, line) == ""
}

// For each of the counts in turn, has a new analyst wait for that many copies of `target`. Returns
// the analysts' names.
pub fn start_crowd(target_counts: [Size], target: Str, ending: Str = "") -> List<Text> {
  analysts = List.filled_by(target_counts.size, i => "analyst {i}")
  for i, count in target_counts {
    start_waiting(analysts[i], "FIND {"{target} ".repeat(count)}{ending}")
  }

  analysts
}
