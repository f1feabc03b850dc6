// Reads the baker's JSON file, and says what's wrong with it in the baker's terms.
import json { Json }
import unicode
import ./bakery {
  Bakery, Count, Crowd, Preference, Product, ProductId, Quantity, max_products, min_products,
}
import ./receipts

// `place` is a path into the file, such as products[1].price.
pub data Mistake { place: Text, reason: Text }

// The file names products where a Bakery numbers them, and may have odds of 0.
data BakeryEntry {
  oven_space: Count,
  products: List<Product>,
  crowds: List<CrowdEntry>,
  preferences: List<PreferenceEntry>,
}

data CrowdEntry { customers: Count, odds: Count }

data PreferenceEntry {
  favorite: Text,
  quantity: Quantity = 1,
  second_choice: Text?,
  second_quantity: Quantity??,  // The inner none is a null, which isn't the same as leaving it out.
  odds: Count,
}

BakeryEntry is Json

pub fn parse(source: [u8]) -> Bakery {
  file = json.decode_strict<BakeryEntry>(source) catch e {
    fail Mistake {
      place: if e.path.is_empty() { "the file" } else { e.path },
      reason: "{e.reason}",
    }
  }

  check_products(file.products)
  crowds = possible_crowds(file.crowds)
  preferences = possible_preferences(file.preferences, file.products)
  products = file.products.map(product => Product { ..product, name: unicode.trim(product.name) })
  Bakery { oven_space: file.oven_space, products, crowds, preferences }
}

fn check_products(products: [Product]) {
  if not (min_products <= products.size <= max_products) {
    fail Mistake { place: "products", reason: "must list three or four, not {products.size}" }
  }

  var names = Set<Text>()
  for at, product in products {
    place = "products[{at}].name"
    name = unicode.name_key(product.name)
    if name.is_empty() { fail Mistake { place, reason: "can't be blank" } }
    if not names.add(name) {
      fail Mistake { place, reason: "is the name of an earlier product" }
    }
  }
}

fn possible_crowds(entries: [CrowdEntry]) -> List<Crowd> {
  var crowds = List<Crowd>()
  for entry in entries {
    if entry.odds > 0 {
      crowds.push(Crowd { customers: entry.customers, odds: entry.odds })
    }
  }

  if crowds.is_empty() { fail nothing_possible("crowds") }
  crowds
}

fn possible_preferences(entries: [PreferenceEntry], products: [Product]) -> List<Preference> {
  var preferences = List<Preference>()
  for at, entry in entries {
    favorite = find_product(products, entry.favorite, "preferences[{at}].favorite")
    var second_choice: ProductId? = none
    if entry.second_choice is some(name) {
      place = "preferences[{at}].second_choice"
      second_choice = find_product(products, name, place)
      if second_choice == favorite {
        fail Mistake { place, reason: "is the same as the favorite" }
      }
    }

    second_quantity = second_quantity_of(entry, "preferences[{at}].second_quantity")
    if entry.odds > 0 {
      preferences.push(Preference {
        favorite,
        quantity: entry.quantity,
        second_choice,
        second_quantity,
        odds: entry.odds,
      })
    }
  }

  if preferences.is_empty() { fail nothing_possible("preferences") }
  receipts.added_up(preferences)
}

fn second_quantity_of(entry: PreferenceEntry, place: Str) -> Quantity {
  given = entry.second_quantity else return entry.quantity
  if entry.second_choice is none { fail Mistake { place, reason: "needs a second_choice" } }
  given else fail Mistake { place, reason: "is null" }
}

fn find_product(products: [Product], name: Str, place: Str) -> ProductId {
  require products.size <= max_products

  products.find_where(product => unicode.name_key(product.name) == unicode.name_key(name))
    else fail Mistake { place, reason: "no product is named \"{name}\"" }
}

fn nothing_possible(place: Str) -> Mistake {
  Mistake { place, reason: "must have an entry with odds above 0" }
}
