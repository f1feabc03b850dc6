// Running totals of some measures, which are kept up as the customers are followed one by one.
import big { Integer }
import parallel
import ./bakery { Bakery }
import ./sequences { Measure, all_odds }
import ./shelves { Shelves }

pub data Total { measure: Measure, amount: Integer }

pub fn zeros(measures: [Measure]) -> List<Total> {
  claim every total in result { measures.has(total.measure) and total.amount.value() == 0 }

  measures.map(measure => Total { measure, amount: Integer.from_int(0) })
}

// Adds each measure of these shelves, times the odds of the crowds that they count for.
//
// The shelves' weights have grown by one customer's odds since the last were added, so the totals
// so far have to grow by as much.
pub fn with_shelves(so_far: [Total], bakery: Bakery, shelves: Shelves, odds: Int) -> List<Total> {
  claim result.size == so_far.size
  claim every at, total in so_far {
    result[at].measure == total.measure
      and result[at].amount.value()
        == total.amount.value() * all_odds(bakery.preferences)
          + odds * shelves.ahead(bakery.preferences, 0, total.measure)
  }

  growth = bakery.total_preference_odds()
  grown = so_far.map(total => Total { ..total, amount: total.amount.mul_int(growth) })
  if odds == 0 { return grown }

  parallel.map(grown, total => Total {
    ..total,
    amount: total.amount.add(shelves.total(bakery.preferences, total.measure).mul_int(odds)),
  })
}

pub fn amount_of(totals: [Total], measure: Measure) -> Integer {
  claim any total in totals {
    total.measure == measure and total.amount.value() == result.value()
  }

  found = totals.first_where(total => total.measure == measure) else panic("the measure is totaled")
  found.amount
}
