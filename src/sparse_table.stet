// Estimates the counter's takings for just the shelves that the customers could reach. A dozen who
// buy by the box reach 15,000 of the four billion in a full table.
import parallel
import ./bakery { Bakery, Count, Preference, ProductId, max_products }
import ./counter { Basket, Outcome, Shelf, basket_of }
import ./estimates { is_estimate }
import ./grains
import ./sequences { after_visit, all_odds }

part proofs/sparse_table

pub type SparseTable {
  met: Set<Shelf>,    // in the order of how many customers it takes to reach them
  found: List<Size>,  // how many of those each customer could find, for those yet to be added
  kinds: List<Kind>,  // by preference
  pays: List<F64>,    // by shelf, what the next customer pays on average
  cents: List<F64>,   // by shelf, as far as those who come earlier could reach
  most_taken: Basket,
  largest_crowd: Count,

  pub readonly bakery: ProofOnly<Bakery>,
  pub readonly customers: ProofOnly<Count>,  // still to come
}
  claim @cents.size <= @met.size,
    every at, cents in @cents { is_estimate(@bakery, cents, @met.keys()[at], @customers) }
  claim is_linked(@bakery, @met.keys(), @kinds, @pays)
  claim @most_taken == counter.most_taken(@bakery.preferences),
    @largest_crowd == @bakery.largest_crowd()

// A kind of customer. By shelf, `leaves` has the position of the one that they make of it.
data Kind { chance: F64, leaves: List<u32> }

pub spec fn SparseTable.shelves(self) -> [Shelf] { @met.keys() }

// Each preference is an outcome of its own here, and the rounding only allows for so many. More
// kinds than that, with such small quantities, would reach nearly every shelf anyway.
pub fn suits(bakery: Bakery) -> Bool { bakery.preferences.size <= estimates.most_outcomes(bakery) }

// Starts at closing time, when every shelf is worth nothing.
pub fn SparseTable.new(bakery: Bakery, openings: [Shelf]) -> SparseTable {
  require suits(bakery)
  claim result.bakery == bakery, result.customers == 0

  most_taken = counter.most_taken(bakery.preferences)
  largest_crowd = bakery.largest_crowd()
  total_odds = F64(bakery.total_preference_odds())
  var kinds =
    bakery.preferences.map(each => Kind { chance: F64(each.odds) / total_odds, leaves: [] })
  var met = Set<Shelf>(), found = List<Size>()
  for opening in openings {
    met.add(counter.within_reach(opening, most_taken, largest_crowd))
  }

  for _ in 0..largest_crowd {
    invariant are_kinds(bakery, met.keys(), kinds)

    size = met.size
    found.push(size)
    for at, preference in bakery.preferences {
      invariant are_kinds(bakery, met.keys(), kinds), size <= met.size

      follow(edit met, edit kinds[at].leaves, preference, size)
    }
  }

  pays = parallel.filled_by(kinds[0].leaves.size, at => payment(bakery, kinds, met.key_at(at)))
  proof estimates.starts_at_zero(bakery)
  SparseTable {
    cents: List.filled(met.size, 0.0),
    met,
    found,
    kinds,
    pays,
    most_taken,
    largest_crowd,
    bakery: proof_only(bakery),
    customers: proof_only(0),
  }
}

// Lists what one kind of customer leaves of each shelf up to `end`, and adds any that are new.
fn follow(edit met: Set<Shelf>, edit leaves: List<u32>, preference: Preference, end: Size) {
  proved require end <= met.size, are_left(preference, met.keys(), leaves)
  claim (old met).keys().is_prefix_of(met.keys()), are_left(preference, met.keys(), leaves)

  for at in leaves.size..end {
    invariant leaves.size == at, end <= met.size

    // New shelves go at the end, so every position that's been listed stays right.
    invariant (old met).keys().is_prefix_of(met.keys()), are_left(preference, met.keys(), leaves)

    shelf = met.key_at(at)
    left = counter.after_basket(shelf, basket_of(preference, shelf))
    position = met.position(left) else met.size
    if position == met.size { met.add(left) }
    leaves.push(u32(position))
  }
}

fn payment(bakery: Bakery, kinds: [Kind], shelf: Shelf) -> F64 {
  proved require are_chances(bakery, kinds)
  claim identical(result, estimates.pays_for(bakery, outcomes_at(bakery.preferences, shelf)))

  var cents = 0.0
  for at, preference in bakery.preferences {
    invariant identical(
      cents,
      estimates.pays_for(bakery, outcomes_at(bakery.preferences, shelf)[..at]),
    )

    cents += kinds[at].chance * F64(estimates.bill_of(bakery, basket_of(preference, shelf)))
  }

  cents
}

// Returns where one of the openings is kept.
pub fn SparseTable.position(self, opening: Shelf) -> Size {
  claim result < @shelves().size, estimates.is_as_good(@bakery, @shelves()[result], opening)

  kept = counter.within_reach(opening, @most_taken, @largest_crowd)
  @met.position(kept) else panic("every opening is listed")
}

pub fn SparseTable.cents_at(self, position: Size) -> F64 {
  claim position < @shelves().size
    and is_estimate(@bakery, result, @shelves()[position], @customers)

  @cents[position]
}

// The earlier a customer comes, the fewer shelves they could find, so the estimates get fewer too.
pub fn SparseTable.add_customer(edit self) {
  proved require @customers < @bakery.largest_crowd()
  claim @customers == old @customers + 1, @bakery == old @bakery, @shelves() == (old self).shelves()

  size = @found.last() else panic("there's a size for each customer")
  cents = parallel.filled_by(size, at => @with_one_more(at))
  _ = @found.pop()
  @cents = cents
  @customers = proof_only(@customers + 1)
}

fn SparseTable.with_one_more(self, at: Size) -> F64 {
  proved require @customers < @bakery.largest_crowd()
  claim at < @shelves().size and is_estimate(@bakery, result, @shelves()[at], @customers + 1)

  var cents = @pays[at]
  spec outcomes = outcomes_at(@bakery.preferences, @shelves()[at])
  spec rest = @kinds.map(kind => rest_of(@cents, kind, at))
  for done, kind in @kinds {
    invariant identical(cents, estimates.with_rest(@bakery, outcomes, rest, done))
    invariant every each in @kinds[..done] {
      at < each.leaves.size and each.leaves[at] < @cents.size
    }

    cents += kind.chance * @cents[kind.leaves[at]]
  }

  proof estimates.one_more_customer(@bakery, @customers, @shelves()[at], outcomes, rest)
  cents
}

// Returns roughly how many shelves the customers could reach from these openings. It leaves out
// second choices, which only matter once a product has sold out.
pub fn size_for(bakery: Bakery, openings: [Shelf]) -> F64 {
  crowd = bakery.largest_crowd()
  var shelves: List<F64> = [1.0]  // by how many customers it takes to reach them
  for id in 0..max_products {
    stocks = stocks_reached(bakery, openings, id)
    var joined = List.filled(min(shelves.size + stocks.size - 1, crowd + 1), 0.0)
    for earlier, count in shelves {
      for more, ways in stocks.first_items(crowd + 1 - earlier) {
        joined[earlier + more] += count * F64(ways)
      }
    }

    shelves = joined
  }

  shelves.sum()
}

// Counts the stocks that one product may have, by how many of its customers it takes to reach them.
fn stocks_reached(bakery: Bakery, openings: [Shelf], id: ProductId) -> List<Size> {
  crowd = bakery.largest_crowd()
  quantities = bakery.preferences.filter(each => each.favorite == id).map(each => each.quantity)
  var met = Set<Int>()
  for opening in openings { met.add(opening[id]) }

  var counts: List<Size> = [met.size], done = 0
  while counts.size <= crowd and done < met.size {
    end = met.size
    for at in done..end {
      for quantity in quantities { met.add(max(met.key_at(at) - quantity, 0)) }
    }

    done = end
    counts.push(met.size - end)
  }

  counts
}
