import ./sample_files { file_of }
import ./samples { OneToFour, Sketch }

const valid = """
  \{
    "oven_space": 4,
    "products": [
      \{"name": "Pão de queijo", "tray_size": 6, "tray_cost": 4.5, "price": 2},
      \{"name": "roll", "tray_size": 8, "tray_space": 2, "tray_cost": 3, "price": 0.75},
      \{"name": "sonho", "tray_size": 4, "tray_cost": 5, "price": 3, "standing_order": 2}
    ],
    "crowds": [\{"customers": 10, "odds": 3}, \{"customers": 99, "odds": 0}],
    "preferences": [
      \{"favorite": "PÃO DE QUEIJO ", "second_choice": "roll", "odds": 7},
      \{"favorite": "sonho", "odds": 0}
    ]
  }
  """

// Returns what's said of the valid file once `part` is replaced.
fn complaint(part: Str, replacement: Str) -> Text {
  _ = parse(valid.replace(part, replacement)) catch e { return "{e.place}: {e.reason}" }
  "accepted"
}

test "a file is read with its defaults, and without what has odds of 0" {
  expect parse(valid) == Bakery {
    oven_space: 4,
    products: [
      Product { name: "Pão de queijo", tray_size: 6, tray_cost: 4.5, price: 2 },
      Product { name: "roll", tray_size: 8, tray_space: 2, tray_cost: 3, price: 0.75 },
      Product { name: "sonho", tray_size: 4, tray_cost: 5, price: 3, standing_order: 2 },
    ],
    crowds: [Crowd { customers: 10, odds: 3 }],
    preferences: [Preference { favorite: 0, second_choice: 1, odds: 1 }],
  }
}

test "there are three or four products" {
  broa = `{"name": "broa", "tray_size": 1, "tray_cost": 1, "price": 1},`
  roll = `{"name": "roll", "tray_size": 8, "tray_space": 2, "tray_cost": 3, "price": 0.75},`
  expect complaint(roll, "") == "products: must list three or four, not 2"
  expect complaint(roll, roll + broa) == "accepted"
  expect complaint(roll, roll + broa + broa) == "products: must list three or four, not 5"
}

test "each name means one product" {
  expect complaint(`"name": "roll"`, `"name": " "`) == "products[1].name: can't be blank"
  expect complaint(`"name": "sonho"`, `"name": "Roll"`)
    == "products[2].name: is the name of an earlier product"
  expect complaint(`"favorite": "sonho"`, `"favorite": "cake"`)
    == `preferences[1].favorite: no product is named "cake"`
  expect complaint(`"second_choice": "roll"`, `"second_choice": "pão de queijo"`)
    == "preferences[0].second_choice: is the same as the favorite"
}

test "some crowd and some preference have to be possible" {
  expect complaint(`"odds": 3`, `"odds": 0`) == "crowds: must have an entry with odds above 0"
  expect complaint(`"odds": 7`, `"odds": 0`) == "preferences: must have an entry with odds above 0"
}

test "numbers are checked, and a misspelled field isn't skipped" {
  expect complaint(`"tray_size": 8`, `"tray_size": 0`)
    == "products[1].tray_size: must be 1 to 1000000000"
  expect complaint("0.75", "-1") == "products[1].price: must be 0 to 1000000000"
  expect complaint("0.75", "0.755")
    == "products[1].price: must have at most 2 digits after the point"
  expect complaint(`"odds": 7`, `"odds": 0.7`) == "preferences[0].odds: must be a whole number"
  expect complaint("standing_order", "standing_orders")
    == "products[2].standing_orders: line 6: standing_orders isn't allowed here. Did you mean standing_order?"
  expect complaint(`"crowds":`, `"crowds"`)
    == "the file: must be JSON, but has a syntax error at line 8, column 12"
}

test "a quantity is 1 if it's left out, and a second quantity is the quantity" {
  (fields, expected) = each(
    (`"quantity": 50,`, (50, 50)),
    (`"second_quantity": 4,`, (1, 4)),
    (`"quantity": 6, "second_quantity": 1,`, (6, 1)),
  )
  preference = parse(valid.replace(`"odds": 7`, fields + `"odds": 7`)).preferences[0]
  expect (Int(preference.quantity), Int(preference.second_quantity)) == expected
}

test "a quantity is a whole number from 1 to 50, even where the odds are 0" {
  field = each("quantity", "second_quantity")
  (value, reason) = each(
    ("0", "must be 1 to 50"),
    ("51", "must be 1 to 50"),
    ("-1", "must be 1 to 50"),
    ("99999999999999999999", "is out of range"),
    ("2.5", "must be a whole number"),
    (`"2"`, "must be a whole number"),
    ("true", "must be a whole number"),
    ("null", "is null"),
  )
  expect complaint(`"odds": 7`, "\"{field}\": {value}, \"odds\": {each(0, 7)}")
    == "preferences[0].{field}: {reason}"
}

test "a second quantity needs a second choice, even where the odds are 0" {
  fields = each(`"second_quantity": 1`, `"second_quantity": 2, "second_choice": null`)
  expect complaint(`"favorite": "sonho"`, `"favorite": "sonho", ` + fields)
    == "preferences[1].second_quantity: needs a second_choice"
}

test "max_trays is a whole number from 0 to a billion" {
  limit = each(0, 3, 1_000_000_000)
  file = valid.replace(`"tray_size": 8`, "\"max_trays\": {limit}, \"tray_size\": 8")
  expect parse(file).products[1].max_trays == limit
}

test "any other max_trays is a mistake" {
  (value, reason) = each(
    ("-1", "must be 0 to 1000000000"),
    ("1000000001", "must be 0 to 1000000000"),
    ("99999999999999999999", "is out of range"),
    ("1.5", "must be a whole number"),
    (`"2"`, "must be a whole number"),
    ("true", "must be a whole number"),
    ("null", "is null"),
  )
  expect complaint(`"tray_size": 8`, "\"max_trays\": {value}, \"tray_size\": 8")
    == "products[1].max_trays: {reason}"
}

// Nothing that comes after the reading can then tell them apart, in its answer, time or memory.
test "the long form of a file is read as the same bakery as the short one" (
  sketch: Sketch,
  factor: OneToFour,
  cuts: List<(u8, u8)>,
) {
  short = sketch.build()
  long = samples.with_split_odds(short, factor, cuts)
  expect parse(file_of(long)) == parse(file_of(short))
}

test "a mistake names its entry's place in the file, whatever is repeated before it" {
  entry = `{"favorite": "sonho", "odds": 1},`
  expect complaint(`{"favorite": "sonho"`, entry.repeat(1200) + `{"favorite": "cake"`)
    == `preferences[1201].favorite: no product is named "cake"`
}

test "a damaged file is read or refused, and never panics" (position: u16, new_byte: u8?) {
  var source = copy valid.bytes
  at = Int(position) % source.size
  if new_byte is some(byte) { source[at] = byte } else { source.truncate(at) }
  _ = parse(source) catch mistake { expect not mistake.reason.is_empty() }
}
