#!/bin/sh
# Runs the built program, $PROGRAM, on a morning when everything sells out and earns the same. The
# profits of hundreds of mixes then agree to more digits than a float has.
set -eu

cat > bakery.json <<'END'
{
  "oven_space": 32,
  "products": [
    {"name": "cheese", "tray_size": 3, "tray_cost": 3, "price": 3},
    {"name": "roll", "tray_size": 3, "tray_cost": 3, "price": 3},
    {"name": "sonho", "tray_size": 3, "tray_cost": 3, "price": 3},
    {"name": "broa", "tray_size": 3, "tray_cost": 3, "price": 3}
  ],
  "crowds": [{"customers": 300, "odds": 1}],
  "preferences": [
    {"favorite": "cheese", "second_choice": "roll", "odds": 25},
    {"favorite": "cheese", "odds": 15},
    {"favorite": "roll", "second_choice": "broa", "odds": 10},
    {"favorite": "roll", "odds": 20},
    {"favorite": "sonho", "second_choice": "cheese", "odds": 10},
    {"favorite": "sonho", "odds": 10},
    {"favorite": "broa", "second_choice": "roll", "odds": 10}
  ]
}
END

cat > expected <<'END'
Bake 32 trays, using 32 of 32 oven spaces.

Product  Trays  Baked  Ordered   Sold  Left over    Sells out
cheese      11     33        0  33.00       0.00       >99.9%
roll        21     63        0  63.00       0.00       >99.9%
sonho        0      0        0   0.00       0.00  not on sale
broa         0      0        0   0.00       0.00  not on sale

Expected profit: 192.00
Sold and left over are averages, and sold includes the standing orders.
END

# It takes about a second. Forecasting each of those mixes would take minutes.
timeout 60 "$PROGRAM" bakery.json > out
diff expected out
