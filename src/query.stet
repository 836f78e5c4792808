// What one FIND asks for, and which snapshots it draws on.
import ./figures { Target }
import ./tally { Tally }
import ./terms { Holding, Portfolio, Region, SnapshotId, SnapshotName, max_combined, max_sources }

// If there's a name, every region's snapshot in the portfolio has to have it.
pub data Selection { portfolio: Portfolio, name: SnapshotName? = none }

// A portfolio that was named twice would have its claims counted twice.
pub type Scope = List<Selection>
  where 1 <= it.size <= max_combined and every j in 0..it.size {
    every i in 0..j { it[i].portfolio != it[j].portfolio }
  }

pub data Query { targets: List<Target>, scope: Scope }

pub fn Query.names(self, portfolio: Portfolio) -> Bool {
  @scope.any(it => it.portfolio == portfolio)
}

// Returns the holdings in the order of a reply: by portfolio as asked, and then by region.
pub fn Query.holdings(self) -> List<Holding> {
  claim terminates
  claim never panics
  claim result.size == 4 * @scope.size
  claim every i, holding in result {
    holding.portfolio == @scope[i / 4].portfolio and Int(holding.region) == i % 4
  }

  claim every holding: Holding { result.has(holding) == @names(holding.portfolio) }

  List.filled_by(4 * @scope.size, i => Holding {
    portfolio: @scope[i / 4].portfolio,
    region: Region.all[i % 4],
  })
}

pub fn Query.includes(self, snapshot: SnapshotId) -> Bool {
  @scope.any(it => {
    it.portfolio == snapshot.holding.portfolio and (it.name is none or it.name == snapshot.name)
  })
}

pub type Snapshots = Map<Holding, Frozen<Tally>>  // the current ones
pub type Sources = List<Frozen<Tally>> where it.size <= max_sources

// A snapshot with another name than the one that's insisted on counts as none.
pub fn Query.source(self, current: Snapshots, holding: Holding) -> Frozen<Tally>? {
  own = try current.get(holding)
  if @includes(own.snapshot) { own } else { none }
}

// Returns the holdings that have no snapshot for this query.
pub fn Query.lacking(self, current: Snapshots) -> List<Holding> {
  @holdings().filter(holding => @source(current, holding) is none)
}

// Whether `sources` has the current snapshot of each holding in turn, and the query includes it.
pub spec fn Query.draws_on(self, current: Snapshots, sources: [Frozen<Tally>]) -> Bool {
  sources.size == @holdings().size and every i, holding in @holdings() {
    current.get(holding) == sources[i] and @includes(sources[i].snapshot)
  }
}

// Returns none while the query lacks a snapshot.
pub fn Query.sources(self, current: Snapshots) -> Sources? {
  claim terminates
  claim never panics
  claim (result is none) == any holding in @holdings() { @source(current, holding) is none }
  claim if result is some(all) { @draws_on(current, all) }

  var all = List<Frozen<Tally>>()
  for holding in @holdings() { all.push(try @source(current, holding)) }
  all
}
