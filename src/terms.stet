// The values that the protocol carries. Each one's range is part of its type, so it's checked once,
// where it's read from a line.

pub type Region = german | french | italian | romansh

pub const max_claims = 1_000_000_000_000  // in one snapshot

// A result is for at least `min_amount`, and less than the limit. A region may hold any amount.
pub const amount_limit = 1_000_000_000_000_000
pub const min_amount = 1 - amount_limit  // A recovery can exceed what was paid.

pub type Amount = Int where min_amount <= it <= amount_limit  // in centimes
pub type ClaimAmount = Amount where it < amount_limit
pub type Count = Int where 0 <= it <= max_claims

// The ends of that range. The count below `amount` shows how many claims lie beyond one.
pub table End | amount: Amount {
  bottom      | min_amount
  top         | amount_limit
}

pub spec fn is_beyond(amount: Int, end: End) -> Bool {
  match end {
    :bottom => amount <= -1_000_000_000_000_000
    :top => amount >= 1_000_000_000_000_000
  }
}

// A line of business, such as motor or health.
pub type Portfolio = Text where is_portfolio_name(it)

pub const main_portfolio: Portfolio = "main"  // for a request that doesn't name one

fn is_portfolio_name(text: Str) -> Bool {
  1 <= text.size <= 32 and text.bytes.all(c => c is 'a'..='z' | '0'..='9' | '-')
}

pub const max_combined = 10               // portfolios in one FIND
pub const max_sources = 4 * max_combined  // snapshots in one search

// One region's claims in one portfolio. Each holding has snapshots of its own.
pub data Holding { portfolio: Portfolio, region: Region }

// A region chooses this, and uses one name for one fixed set of claims.
pub type SnapshotName = Text where is_short_word(it)

// A region's word for a snapshot's claims, such as their hash. It's spelled like a name.
pub type Digest = Text where is_short_word(it)

// A name can come back after the server has forgotten it, perhaps for other claims. The server
// gives it a new serial number then, which tells the two snapshots apart.
pub data SnapshotId { holding: Holding, name: SnapshotName, digest: Digest? = none, serial: Int }

fn is_short_word(text: Str) -> Bool { 1 <= text.size <= 64 and text.bytes.all(c => c is '!'..='~') }
