// Expected profits, worked out plainly in floats. The model in src/ is exact, but can only follow
// a few customers. This one copes with a real morning.
import json { Json }
import parallel

pub type Money = Decimal(2)
pub type Trays = [Int; 4]
type Shelf = [u16; 4]

pub data Product {
  name: Text,
  tray_size: Int,
  tray_space: Int = 1,
  tray_cost: Money,
  price: Money,
  standing_order: Int = 0,
  max_trays: Int? = none,
}

pub data Crowd { customers: Int, odds: Int }

pub data Preference {
  favorite: Text,
  quantity: Int = 1,
  second_choice: Text?,
  second_quantity: Int? = none,
  odds: Int,
}

pub data Bakery {
  oven_space: Int,
  products: List<Product>,
  crowds: List<Crowd>,
  preferences: List<Preference>,
}

Bakery is Json

// Lists the allowed mixes, but for those that would earn less than `profit` even if every customer
// bought both of their choices.
pub fn mixes_that_may_earn(bakery: Bakery, profit: F64) -> List<Trays> {
  var mixes: List<(Trays, Int, F64)> = [([0; 4], bakery.oven_space, 0.0)]
  for id, product in bakery.products {
    var longer = List<(Trays, Int, F64)>()
    for count in product.standing_order.ceil_div(product.tray_size)..=bakery.oven_space {
      if product.max_trays is some(limit) and count > limit { break }
      most = profit_alone(bakery, product, count)
      for (trays, room, earned) in mixes {
        var next = trays
        next[id] = count
        room_left = room - count * product.tray_space
        if room_left >= 0 { longer.push((next, room_left, earned + most)) }
      }
    }

    mixes = longer
  }

  mixes.filter(mix => mix.2 >= profit).map(mix => mix.0)
}

// What a product earns if it's sold to everyone who would have it, while it lasts.
fn profit_alone(bakery: Bakery, product: Product, trays: Int) -> F64 {
  var wishes = List<(F64, Int)>()  // a chance, and a number of items
  for each in bakery.preferences {
    items = if each.favorite == product.name {
      each.quantity
    } else if each.second_choice == product.name {
      each.second_items(each.quantity)
    } else {
      0
    }

    wishes.push((bakery.chance_of(each), items))
  }

  var sold = List.filled(on_sale(product, trays) + 1, 0.0), average = 0.0  // by stock
  for customers in 1..=bakery.largest_crowd() {
    for stock in reverse 1..sold.size {
      var items_sold = 0.0
      for (chance, items) in wishes {
        items_sold += chance * (F64(min(items, stock)) + sold[max(stock - items, 0)])
      }

      sold[stock] = items_sold
    }

    average += bakery.chance_of_crowd(customers) * sold[on_sale(product, trays)]
  }

  average * F64(product.price) + before_opening(product, trays)
}

// Returns each mix's expected profit: what it would earn if everything sold, less what's unsold.
pub fn profits(bakery: Bakery, mixes: [Trays]) -> List<F64> {
  var shelves = Shelves {}
  openings = mixes.map(trays => shelves.position(opening_shelf(bakery, trays)))
  after_visit = shelves.follow(bakery)
  chances = bakery.preferences.map(each => bakery.chance_of(each))

  var totals = mixes.map(trays => profit_if_sold_out(bakery, trays))
  var unsold = shelves.all.map(shelf => worth(bakery, shelf))  // if this many are still to come
  for customers in 0..=bakery.largest_crowd() {
    chance = bakery.chance_of_crowd(customers)
    for at, opening in openings { totals[at] -= chance * unsold[opening] }
    unsold = parallel.filled_by(unsold.size, shelf => {
      if shelf * chances.size >= after_visit.size { return unsold[shelf] }  // Nobody finds it.
      var average = 0.0
      for kind, next in after_visit[shelf * chances.size..][..chances.size] {
        average += chances[kind] * unsold[next]
      }

      average
    })
  }

  totals
}

data Shelves { all: List<Shelf> = [], positions: Map<Shelf, u32> = Map() }

fn Shelves.position(edit self, shelf: Shelf) -> u32 {
  if @positions.get(shelf) is some(known) { return known }
  @positions[shelf] = u32(@all.size)
  @all.push(shelf)
  u32(@all.size - 1)
}

// Adds every shelf that the largest crowd could make of these. For each shelf that a customer could
// find, it returns the position of the one that each kind of customer leaves.
fn Shelves.follow(edit self, bakery: Bakery) -> List<u32> {
  wishes = bakery.preferences.map(each => [
    bakery.id_of(each.favorite),
    bakery.id_of(each.second_choice else each.favorite),
  ])

  var after_visit = List<u32>()
  for _ in 0..bakery.largest_crowd() {
    for at in after_visit.size / wishes.size..@all.size {
      for kind, [favorite, second] in wishes {
        preference = bakery.preferences[kind]
        var shelf = copy @all[at]
        missing = max(preference.quantity - shelf[favorite], 0)
        shelf[favorite] -= u16(preference.quantity - missing)
        shelf[second] -= u16(min(preference.second_items(missing), shelf[second]))
        after_visit.push(@position(shelf))
      }
    }
  }

  after_visit
}

fn opening_shelf(bakery: Bakery, trays: Trays) -> Shelf {
  var shelf: Shelf = [0; 4]
  for id, product in bakery.products { shelf[id] = u16(on_sale(product, trays[id])) }
  shelf
}

fn worth(bakery: Bakery, shelf: Shelf) -> F64 {
  var total = 0.0
  for id, product in bakery.products { total += F64(product.price) * F64(shelf[id]) }
  total
}

fn profit_if_sold_out(bakery: Bakery, trays: Trays) -> F64 {
  var total = worth(bakery, opening_shelf(bakery, trays))
  for id, product in bakery.products { total += before_opening(product, trays[id]) }
  total
}

fn on_sale(product: Product, trays: Int) -> Int {
  trays * product.tray_size - product.standing_order
}

fn before_opening(product: Product, trays: Int) -> F64 {
  F64(product.price * product.standing_order - product.tray_cost * trays)
}

// How many of the second choice make up for these missing items. `round` takes a half up.
fn Preference.second_items(self, missing: Int) -> Int {
  if @second_choice is none { return 0 }
  share = F64(missing * (@second_quantity else @quantity)) / F64(@quantity)
  share.round().to_int() else panic("it's at most 50")
}

fn Bakery.largest_crowd(self) -> Int {
  @crowds.map(crowd => crowd.customers).max() else panic("a crowd")
}

fn Bakery.chance_of(self, preference: Preference) -> F64 {
  F64(preference.odds) / F64(@preferences.sum(each => each.odds))
}

fn Bakery.chance_of_crowd(self, customers: Int) -> F64 {
  odds = @crowds.filter(crowd => crowd.customers == customers).sum(crowd => crowd.odds)
  F64(odds) / F64(@crowds.sum(crowd => crowd.odds))
}

fn Bakery.id_of(self, name: Str) -> Int {
  @products.find_where(product => product.name == name) else panic("it's a product")
}
