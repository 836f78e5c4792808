// Draws up a round of questions, from the counts that all the waiting FINDs need next.
part of survey

// The amounts to ask each holding about. One that isn't listed has no question.
type Round = Map<Holding, List<Amount>>

spec fn asks(round: Round, holding: Holding, amount: Amount) -> Bool {
  round.get(holding) is some(amounts) and amounts.has(amount)
}

// Whether `round` has, for each holding, just the counts that it owes an open inquiry.
spec fn Survey.is_next_round(self, round: Round) -> Bool {
  every holding: Holding {
    every amount: Amount {
      asks(round, holding, amount)
        == any _, open in @inquiries { @owes(holding, amount, open.query) }
    }
  }
}

// Returns the questions for all the analysts at once.
fn Survey.next_round(self) -> Round {
  claim terminates
  claim never panics
  claim @is_next_round(result)

  prove every _, open in @inquiries {
    every amount: Amount { open.has_stop(amount) == @has_stopped_at(amount, open.query) }
  } by {
    kept_stops_are_true(self, open.value)
  }

  wanted = @amounts_by_portfolio()
  var round: Round = Map()
  for holding, _ in @tallies {
    invariant every other: Holding {
      every amount: Amount {
        asks(round, other, amount)
          == (not _rest.has(other)
            and lists(wanted, other.portfolio, amount)
            and @has_yet_to_count(other, amount))
      }
    }

    if wanted.get(holding.portfolio) is some(amounts) {
      round[holding] = in_rising_order(@uncounted_by(holding, amounts))
    }
  }

  round
}

type Wanted = Map<Portfolio, List<Amount>>

spec fn lists(wanted: Wanted, portfolio: Portfolio, amount: Amount) -> Bool {
  wanted.get(portfolio) is some(amounts) and amounts.has(amount)
}

// Returns the amounts at which the open inquiries that name each portfolio have stopped.
fn Survey.amounts_by_portfolio(self) -> Wanted {
  claim every portfolio: Portfolio {
    every amount: Amount {
      lists(result, portfolio, amount)
        == any _, open in @inquiries { open.query.names(portfolio) and open.has_stop(amount) }
    }
  }

  var wanted: Wanted = Map()
  for _, open in @inquiries {
    invariant every portfolio: Portfolio {
      every amount: Amount {
        lists(wanted, portfolio, amount) == any id, done in @inquiries {
          not _rest.has(id) and done.query.names(portfolio) and done.has_stop(amount)
        }
      }
    }

    add_wanted(edit wanted, open.query, open.amounts())
  }

  wanted
}

fn add_wanted(edit wanted: Wanted, query: Query, amounts: [Amount]) {
  claim every portfolio: Portfolio {
    every amount: Amount {
      lists(wanted, portfolio, amount)
        == (lists(old wanted, portfolio, amount)
          or (query.names(portfolio) and amounts.has(amount)))
    }
  }

  for done, selection in query.scope {
    invariant every portfolio: Portfolio {
      every amount: Amount {
        lists(wanted, portfolio, amount)
          == (lists(old wanted, portfolio, amount)
            or (query.scope[..done].any(it => it.portfolio == portfolio) and amounts.has(amount)))
      }
    }

    wanted.get_or_insert(selection.portfolio, []).extend(amounts)
  }
}

// Also drops any repeats.
fn in_rising_order(amounts: [Amount]) -> List<Amount> {
  claim every amount: Amount { result.has(amount) == amounts.has(amount) }

  var rising = amounts.sorted()
  rising.dedup()
  rising
}
