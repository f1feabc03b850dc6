// Adds up the preferences that only differ in their odds, as a month of till receipts would.
//
// The time and memory of every later step grow with the number of preferences, and with the digits
// of their odds.
import ./bakery { Preference }
import ./sequences { all_odds }

// The odds of the entries that describe the same customer as `kind`.
spec fn odds_of(entries: [Preference], kind: Preference) -> Int {
  entries.sum(entry => if is_same_kind(entry, kind) { Int(entry.odds) } else { 0 })
}

spec fn is_same_kind(a: Preference, b: Preference) -> Bool {
  (a.favorite, a.quantity, a.second_choice, a.second_quantity)
    == (b.favorite, b.quantity, b.second_choice, b.second_quantity)
}

// Lists each kind of customer once, with the odds in their lowest terms.
pub fn added_up(entries: [Preference]) -> List<Preference> {
  claim result.is_empty() == entries.is_empty()

  // Every kind of customer is just as likely as the entries say.
  claim every kind: Preference {
    odds_of(result, kind) * all_odds(entries) == odds_of(entries, kind) * all_odds(result)
  }

  in_lowest_terms(merged(entries))
}

fn merged(entries: [Preference]) -> List<Preference> {
  claim result.is_empty() == entries.is_empty(), all_odds(result) == all_odds(entries)
  claim every kind: Preference { odds_of(result, kind) == odds_of(entries, kind) }

  var kinds = List<Preference>()
  for entry in entries {
    match kinds.find_where(kind => Preference { ..kind, odds: entry.odds } == entry) {
      some(at) => kinds[at].odds += entry.odds
      none => kinds.push(entry)
    }
  }

  kinds
}

fn in_lowest_terms(kinds: [Preference]) -> List<Preference> {
  claim result.size == kinds.size
  claim every kind: Preference {
    odds_of(result, kind) * all_odds(kinds) == odds_of(kinds, kind) * all_odds(result)
  }

  var divisor = 0
  for done, entry in kinds {
    invariant divisor >= 0, every each in kinds[..done] { divisor > 0 and each.odds % divisor == 0 }

    divisor = divisor.gcd(entry.odds)
  }

  var reduced = List<Preference>()
  for done, entry in kinds {
    invariant reduced.size == done, all_odds(reduced) * divisor == all_odds(kinds[..done])
    invariant every kind: Preference {
      odds_of(reduced, kind) * divisor == odds_of(kinds[..done], kind)
    }

    reduced.push(Preference { ..entry, odds: entry.odds / divisor })
  }

  reduced
}
