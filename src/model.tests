// The spec, worked out the slow and obvious way: every sequence of customers is played on its own,
// with nothing merged. It calls none of the program's code.
import ./bakery { Bakery }

// Each number is a numerator over `mornings`.
pub data Expected {
  mornings: Int = 0,
  profit_cents: Int = 0,
  sold: [Int; 4] = [0; 4],
  left_over: [Int; 4] = [0; 4],
  sold_out: [Int; 4] = [0; 4],
  people: People = [[0; 5]; 4],
}

// By favorite, how many came, were served, switched, went short and got nothing.
pub type People = [[Int; 5]; 4]

data Morning {
  trays: [Int; 4],
  on_shelf: [Int; 4] = [0; 4],
  sold: [Int; 4] = [0; 4],
  people: People = [[0; 5]; 4],
}

pub fn expected(bakery: Bakery, trays: [Int; 4]) -> Expected {
  var morning = Morning { trays }
  for id, product in bakery.products {
    morning.sold[id] = product.standing_order
    morning.on_shelf[id] = trays[id] * product.tray_size - product.standing_order
  }

  largest = bakery.crowds.map(crowd => crowd.customers).max() else panic("there's a crowd")
  all_odds = bakery.preferences.sum(preference => Int(preference.odds))
  var totals = Expected {}
  for crowd in bakery.crowds {
    weight = crowd.odds * all_odds.pow(largest - crowd.customers)
    totals.play(bakery, morning, crowd.customers, weight)
  }

  totals
}

fn Expected.play(edit self, bakery: Bakery, morning: Morning, waiting: Int, weight: Int) {
  if waiting == 0 { return @close(bakery, morning, weight) }
  for preference in bakery.preferences {
    var next = morning
    favorites = next.sell(preference.favorite, preference.quantity)
    missing = preference.quantity - favorites
    var seconds = 0
    if preference.second_choice is some(second) {
      // Count up to the nearest whole item, with a half going up.
      share = F64(missing * preference.second_quantity) / F64(preference.quantity)
      var wanted = 0
      while F64(wanted) + 0.5 <= share { wanted += 1 }
      seconds = next.sell(second, wanted)
    }

    edit people = next.people[preference.favorite]
    people[0] += 1
    if missing == 0 { people[1] += 1 }
    if seconds > 0 { people[2] += 1 }
    if favorites > 0 and missing > 0 and seconds == 0 { people[3] += 1 }
    if favorites + seconds == 0 { people[4] += 1 }

    @play(bakery, next, waiting - 1, weight * preference.odds)
  }
}

// Hands items over one by one while they last, and returns how many that was.
fn Morning.sell(edit self, id: Int, wanted: Int) -> Int {
  var given = 0
  while given < wanted and @on_shelf[id] > 0 {
    @on_shelf[id] -= 1
    @sold[id] += 1
    given += 1
  }

  given
}

fn Expected.close(edit self, bakery: Bakery, morning: Morning, weight: Int) {
  @mornings += weight
  for id, product in bakery.products {
    @sold[id] += weight * morning.sold[id]
    @left_over[id] += weight * morning.on_shelf[id]
    for column, count in morning.people[id] { @people[id][column] += weight * count }
    if morning.on_shelf[id] == 0 { @sold_out[id] += weight }
    @profit_cents += weight * morning.sold[id] * product.price.units
    @profit_cents -= weight * morning.trays[id] * product.tray_cost.units
  }
}

// What the customers pay on average, without the standing orders.
pub fn counter_cents(bakery: Bakery, trays: [Int; 4]) -> F64 {
  totals = expected(bakery, trays)
  var numerator = 0
  for id, product in bakery.products {
    sold_at_counter = totals.sold[id] - product.standing_order * totals.mornings
    numerator += sold_at_counter * product.price.units
  }

  F64(numerator) / F64(totals.mornings)
}

// Tries every mix that could be baked. Ties go to the least oven space, and then to the fewest
// trays of the earlier products.
pub fn best_mix(bakery: Bakery) -> [Int; 4] {
  allowed_mixes(bakery)
      .min_by(trays => (-expected(bakery, trays).profit_cents, space(bakery, trays)))
    else panic("the standing orders can be baked")
}

// Lists every mix that fits and keeps within the limits, however wasteful.
pub fn allowed_mixes(bakery: Bakery) -> List<[Int; 4]> {
  var allowed: List<[Int; 4]> = [[0; 4]]
  for id, product in bakery.products {
    var longer = List<[Int; 4]>()
    for trays in allowed {
      for count in 0..=bakery.oven_space {
        if count > product.max_trays { break }
        var next = trays
        next[id] = count
        is_enough = count * product.tray_size >= product.standing_order
        if is_enough and space(bakery, next) <= bakery.oven_space { longer.push(next) }
      }
    }

    allowed = longer
  }

  allowed
}

pub fn space(bakery: Bakery, trays: [Int; 4]) -> Int {
  var total = 0
  for id, product in bakery.products { total += trays[id] * product.tray_space }
  total
}
