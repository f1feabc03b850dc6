// Estimates what opening shelves take at the counter, in floats, averaged over the crowds.
import parallel
import ./bakery { Bakery, Count }
import ./counter { Shelf }
import ./crowd_odds
import ./estimates { scale_of }
import ./forecast { all_mornings }
import ./grains { Target, chance_of, is_near }
import ./layouts { Layout }
import ./sequences
import ./tables { Table }
import ./worth { all_sequences }

part proofs/averages

// Returns the most slips in an average. Each customer brings those of a table, and two more when
// the share of the crowd that ends with them is added.
pub fn most_slips(bakery: Bakery) -> Int {
  (estimates.slips_per_customer(bakery) + 2) * bakery.largest_crowd()
}

// The cents are within that many slips of the shelf's exact average takings.
pub spec fn is_close(bakery: Bakery, cents: F64, shelf: Shelf) -> Bool {
  (
    grains.in_grains(cents, scale_of(bakery)) * all_mornings(bakery)
      - worth.crowd_takings(bakery, shelf, bakery.largest_crowd()) * scale_of(bakery)
  ).abs() <= most_slips(bakery) * grains.slip * all_mornings(bakery)
}

// Returns each opening's average takings, in cents.
pub fn counter_takings(bakery: Bakery, openings: [Shelf]) -> List<F64> {
  claim result.size == openings.size
  claim every at, opening in openings { is_close(bakery, result[at], opening) } by {
    average_is_close(bakery, result[at], opening)
  }

  in_batches(bakery, openings, layouts.choose(bakery, openings))
}

// Each batch of openings gets a table of its own, and they're worked out side by side.
fn in_batches(bakery: Bakery, openings: [Shelf], layout: Layout) -> List<F64> {
  proved require layout.covers(openings.size)
  claim are_averages(bakery, result, openings)

  cuts = layout.cuts[..]
  batches = parallel.filled_by(
    cuts.size - 1,
    at => from_one_table(bakery, openings[cuts[at]..cuts[at + 1]], layout.is_sparse),
  )

  var cents = List<F64>()
  for at, batch in batches {
    invariant are_averages(bakery, cents, openings[..cuts[at]])

    cents.extend(batch)
  }

  cents
}

fn from_one_table(bakery: Bakery, openings: [Shelf], is_sparse: Bool) -> List<F64> {
  claim are_averages(bakery, result, openings)

  var table = Table(bakery, openings, is_sparse)
  positions = openings.map(opening => table.position(opening))
  var cents = List.filled(openings.size, 0.0)
  spec shelves = table.shelves()
  prove every at, opening in openings {
    positions[at] < shelves.size and estimates.is_as_good(bakery, shelves[positions[at]], opening)
  }

  proof starts_at_zero(bakery)
  for served in 0..bakery.largest_crowd() {
    invariant table.bakery() == bakery, table.customers() == served, table.shelves() == shelves
    invariant cents.size == openings.size
    invariant every at, opening in openings { is_average(bakery, cents[at], opening, served) }

    table.add_customer()
    odds = bakery.odds_of_crowd(served + 1)
    proof skips_crowd(bakery, served)
    if odds == 0 { continue }

    chance = F64(odds) / F64(bakery.total_crowd_odds())
    for at, position in positions {
      invariant cents.size == openings.size
      invariant every other, opening in openings {
        is_average(bakery, cents[other], opening, served + Int(other < at))
      }

      estimate = table.cents_at(position)
      proof adds_crowd(bakery, served, openings[at], cents[at], shelves[position], estimate)
      cents[at] += chance * estimate
    }
  }

  cents
}
