// Bakery files that several tests of the whole command share, and a way to vary them. samples.tests
// has the bakeries that tests give straight to the code.

// The morning that forecast.tests works out by hand.
pub const corner = """
  \{
    "oven_space": 3,
    "products": [
      \{"name": "pão de queijo", "tray_size": 1, "tray_space": 2, "tray_cost": 1, "price": 4},
      \{"name": "roll", "tray_size": 2, "tray_cost": 0.5, "price": 1, "standing_order": 1},
      \{"name": "sonho", "tray_size": 3, "tray_cost": 2, "price": 3}
    ],
    "crowds": [\{"customers": 2, "odds": 3}, \{"customers": 1, "odds": 1}],
    "preferences": [
      \{"favorite": "pão de queijo", "second_choice": "roll", "odds": 2},
      \{"favorite": "pão de queijo", "odds": 1},
      \{"favorite": "roll", "odds": 1}
    ]
  }
  """

// Returns the file with a `max_trays` for each of these products.
pub fn with_max_trays(file: Str, limits: [(Str, Str)]) -> Text {
  var changed: Text = file
  for (name, limit) in limits {
    changed =
      changed.replace("\"name\": \"{name}\"", "\"name\": \"{name}\", \"max_trays\": {limit}")
  }

  changed
}
