// The replies that plain sorting and counting give, and drawn claims to compare them on. These
// check the server, so they mustn't use its code or its constants.
import ./helpers { Book }

pub const limit = 1_000_000_000_000_000  // Results lie strictly between this and its negative.

// The reply to a FIND of whole percentiles, worked out from all the claims with none of the
// server's code. A FIND about main alone is taken to have no IN.
pub fn reply_by_sorting(books: [Book], percents: [Int]) -> Text {
  names_portfolios = books.any(it => it.portfolio != "main")
  sorted = books.flat_map(it => it.claims).sorted()
  var text = "CLAIMS {sorted.size}\n"
  for book in books {
    text.add("SNAPSHOT {book.region} {book.snapshot} {book.claims.size}")
    text.add(if names_portfolios { " IN {book.portfolio}\n" } else { "\n" })
  }

  var is_too_low = false, is_too_high = false
  for percent in percents {
    var rank = 1
    while rank * 100 < percent * sorted.size { rank += 1 }
    amount = sorted[rank - 1]
    if amount <= -limit { is_too_low = true }
    if amount >= limit { is_too_high = true }
    below = books.map(book => "{book.claims.count(it => it < amount)}").join(" ")
    through = books.map(book => "{book.claims.count(it => it <= amount)}").join(" ")
    text.add("PERCENTILE {percent} amount {amount} rank {rank} below {below} through {through}\n")
  }

  if not (is_too_low or is_too_high) { return text + "END" }
  var refusal = "ERR range"
  for book in books {
    if book.claims.any(it => (is_too_low and it <= -limit) or (is_too_high and it >= limit)) {
      refusal.add(if names_portfolios { " {book.portfolio}/" } else { " " })
      refusal.add(book.region)
    }
  }

  refusal
}

// The line for an amount, worked out from all the claims with none of the server's code.
pub fn line_by_counting(books: [Book], amount: Int) -> Text {
  total = books.flat_map(it => it.claims).count(it => it < amount)
  below = books.map(book => "{book.claims.count(it => it < amount)}").join(" ")
  "UNDER {amount} claims {total} below {below}"
}

// ## Drawn claims

pub type Inside = Int where -limit < it < limit
pub type Offset = Int where -2 <= it <= 2
pub type Claim = inside(Inside) | near_bottom(Offset) | near_top(Offset) | anywhere(Int)

fn Claim.amount(self) -> Int {
  match self {
    :inside(amount) => amount
    :near_bottom(offset) => -limit + offset
    :near_top(offset) => limit + offset
    :anywhere(amount) => amount
  }
}

pub type FewClaims = List<Claim> where it.size <= 3
pub type WholePercent = Int where 0 <= it <= 100

pub fn amounts_of(claims: [FewClaims]) -> List<List<Int>> {
  claims.map(own => own.map(it => it.amount()))
}
