#!/bin/sh
# Gives the program a minute for 62 people and about 200 items of four flavors, which all sell alike.
# The best mix has one tray more of any one of them, so four mixes tie, and each forecast has
# millions of shelves. It needs four idle cores, so the gate skips it.
set -eu
cd "$(dirname "$0")/.."
stet build -o tmp/trays
cd tmp

cat > four_flavors.json <<'END'
{
  "oven_space": 60,
  "products": [
    {"name": "cheese", "tray_size": 10, "tray_cost": 10, "price": 3},
    {"name": "guava", "tray_size": 10, "tray_cost": 10, "price": 3},
    {"name": "coconut", "tray_size": 10, "tray_cost": 10, "price": 3},
    {"name": "chocolate", "tray_size": 10, "tray_cost": 10, "price": 3}
  ],
  "crowds": [{"customers": 62, "odds": 1}],
  "preferences": [
    {"favorite": "cheese", "quantity": 10, "odds": 10, "second_choice": "guava"},
    {"favorite": "cheese", "quantity": 2, "odds": 11, "second_choice": "coconut"},
    {"favorite": "cheese", "odds": 25},
    {"favorite": "guava", "quantity": 10, "odds": 10, "second_choice": "coconut"},
    {"favorite": "guava", "quantity": 2, "odds": 11, "second_choice": "chocolate"},
    {"favorite": "guava", "odds": 25},
    {"favorite": "coconut", "quantity": 10, "odds": 10, "second_choice": "chocolate"},
    {"favorite": "coconut", "quantity": 2, "odds": 11, "second_choice": "cheese"},
    {"favorite": "coconut", "odds": 25},
    {"favorite": "chocolate", "quantity": 10, "odds": 10, "second_choice": "cheese"},
    {"favorite": "chocolate", "quantity": 2, "odds": 11, "second_choice": "guava"},
    {"favorite": "chocolate", "odds": 25}
  ]
}
END

cat > expected <<'END'
Bake 21 trays, using 21 of 60 oven spaces.

Product    Trays  Baked  Ordered   Sold  Left over  Sells out
cheese         5     50        0  44.46       5.54      56.1%
guava          5     50        0  44.98       5.02      59.6%
coconut        5     50        0  45.25       4.75      61.1%
chocolate      6     60        0  50.35       9.65      41.0%

Expected profit: 345.09
Sold and left over are averages, and sold includes the standing orders.
END
timeout 60 ./trays four_flavors.json > out
diff expected out
