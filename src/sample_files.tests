// Bakeries as the baker would write them, and ways to write and vary such a file. samples.tests has
// those that tests give straight to the code.
import ./bakery { Bakery }

// The morning that forecast.tests works out by hand.
pub const corner = """
  \{
    "oven_space": 3,
    "products": [
      \{"name": "pão de queijo", "tray_size": 1, "tray_space": 2, "tray_cost": 1, "price": 4},
      \{"name": "roll", "tray_size": 2, "tray_cost": 0.5, "price": 1, "standing_order": 1},
      \{"name": "sonho", "tray_size": 3, "tray_cost": 2, "price": 3}
    ],
    "crowds": [\{"customers": 2, "odds": 3}, \{"customers": 1, "odds": 1}],
    "preferences": [
      \{"favorite": "pão de queijo", "second_choice": "roll", "odds": 2},
      \{"favorite": "pão de queijo", "odds": 1},
      \{"favorite": "roll", "odds": 1}
    ]
  }
  """

// Returns the file with a `max_trays` for each of these products.
pub fn with_max_trays(file: Str, limits: [(Str, Str)]) -> Text {
  var changed: Text = file
  for (name, limit) in limits {
    changed =
      changed.replace("\"name\": \"{name}\"", "\"name\": \"{name}\", \"max_trays\": {limit}")
  }

  changed
}

// Writes a bakery out as its baker would.
pub fn file_of(bakery: Bakery) -> Text {
  products = bakery.products.map(product => {
    limit = if product.max_trays < 1_000_000_000 {
      ", \"max_trays\": {product.max_trays}"
    } else {
      ""
    }

    """
      \{"name": "{product.name}", "tray_size": {product.tray_size}, "price": {product.price},
       "tray_space": {product.tray_space}, "tray_cost": {product.tray_cost},
       "standing_order": {product.standing_order}{limit}}
      """
  })

  crowds = bakery.crowds.map(crowd => "\{\"customers\": {crowd.customers}, \"odds\": {crowd.odds}}")
  preferences = bakery.preferences.map(preference => {
    favorite = bakery.products[preference.favorite].name
    second = preference.second_choice.map(
      id => "\"{bakery.products[id].name}\", \"second_quantity\": {preference.second_quantity}"
    )
    """
      \{"favorite": "{favorite}", "quantity": {preference.quantity},
       "second_choice": {second else "null"}, "odds": {preference.odds}}
      """
  })

  """
    \{"oven_space": {bakery.oven_space}, "products": [{products.join(", ")}],
     "crowds": [{crowds.join(", ")}], "preferences": [{preferences.join(", ")}]}
    """
}
