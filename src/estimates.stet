// What a float estimate of the counter's takings is, and how far it may be from the exact amount.
// The full and the sparse table both build on this.
//
// A table works backward from closing time. With one more customer to come, a shelf is worth what
// that customer pays, plus the worth of the shelf that they leave. A slip is the most that one
// float operation can be off by, as grains.stet shows.
import ./bakery { Bakery, Count, max_products }
import ./counter { Basket, Outcome, Shelf, are_outcomes, look_alike, without }
import ./grains { Scale, Target, chance_of, is_near }
import ./sequences { all_odds }
import ./worth { all_sequences }

part proofs/estimates

// Returns the most things that one customer may do at any shelf. A basket of up to q items holds
// nothing, one product in 4q ways, or two in 3q(q - 1) ways.
pub fn most_outcomes(bakery: Bakery) -> Int {
  claim 1 <= result <= 8000

  items = bakery.largest_quantity()
  min(bakery.preferences.size, 1 + items + 3 * items * items)
}

// Returns the most slips that one customer adds to an estimate. Each outcome adds two to what they
// pay and two to the rest, and turning their bill into a float adds one.
pub fn slips_per_customer(bakery: Bakery) -> Int {
  claim 5 <= result <= 32_001

  4 * most_outcomes(bakery) + 1
}

// Returns the finest scale that can measure any morning's takings.
pub fn scale_of(bakery: Bakery) -> Scale {
  claim (bakery.largest_crowd() + 1) * bakery.highest_bill_cents() * result <= grains.most_grains

  grains.scale_for(i128(bakery.largest_crowd() + 1) * bakery.highest_bill_cents())
}

// A shelf's exact takings from this many customers, and the slips that they allow.
pub spec fn target_of(bakery: Bakery, shelf: Shelf, customers: Int) -> Target {
  weight = all_sequences(bakery, customers)
  Target {
    cents: worth.takings(bakery, shelf, customers),
    slips: slips_per_customer(bakery) * customers * weight,
    weight,
  }
}

pub spec fn is_estimate(bakery: Bakery, cents: F64, shelf: Shelf, customers: Int) -> Bool {
  opaque
  is_near(cents, scale_of(bakery), target_of(bakery, shelf, customers))
}

// The two shelves only differ in stock that no crowd could reach.
pub spec fn is_as_good(bakery: Bakery, a: Shelf, b: Shelf) -> Bool {
  look_alike(counter.most_taken(bakery.preferences), a, b, bakery.largest_crowd())
}

// Returns the most of each product that could be sold from any of these shelves.
pub fn most_sales_of(bakery: Bakery, openings: [Shelf]) -> Shelf {
  var most: Shelf = [0; max_products]
  for opening in openings {
    for id, stock in opening { most[id] = max(most[id], stock) }
  }

  counter.within_reach(most, counter.most_taken(bakery.preferences), bakery.largest_crowd())
}

pub fn bill_of(bakery: Bakery, basket: Basket) -> Int {
  claim result == worth.paid(bakery, basket)

  var cents = 0
  for id in 0..max_products { cents += basket[id] * bakery.price_cents(id) }
  cents
}
