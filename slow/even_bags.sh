#!/bin/sh
# Gives the program a minute for the hardest morning of 60 people and about 200 items that we've
# tried. All four products are as popular and as profitable, and the oven is roomy, so the customers
# can leave about eight million shelves. It needs four idle cores and 1.5 GB, so the gate skips it.
set -eu
cd "$(dirname "$0")/.."
stet build -o tmp/trays
cd tmp

cat > even_bags.json <<'END'
{
  "oven_space": 60,
  "products": [
    {"name": "cheese", "tray_size": 10, "tray_cost": 10.0, "price": 3},
    {"name": "roll", "tray_size": 10, "tray_cost": 10.25, "price": 3},
    {"name": "sonho", "tray_size": 10, "tray_cost": 10.5, "price": 3},
    {"name": "broa", "tray_size": 10, "tray_cost": 10.75, "price": 3}
  ],
  "crowds": [{"customers": 60, "odds": 1}],
  "preferences": [
    {"favorite": "cheese", "quantity": 10, "odds": 10, "second_choice": "roll"},
    {"favorite": "cheese", "quantity": 2, "odds": 11, "second_choice": "sonho"},
    {"favorite": "cheese", "quantity": 1, "odds": 12},
    {"favorite": "cheese", "quantity": 1, "odds": 13},
    {"favorite": "roll", "quantity": 10, "odds": 11, "second_choice": "sonho"},
    {"favorite": "roll", "quantity": 2, "odds": 12, "second_choice": "broa"},
    {"favorite": "roll", "quantity": 1, "odds": 13},
    {"favorite": "roll", "quantity": 1, "odds": 14},
    {"favorite": "sonho", "quantity": 10, "odds": 12, "second_choice": "broa"},
    {"favorite": "sonho", "quantity": 2, "odds": 13, "second_choice": "cheese"},
    {"favorite": "sonho", "quantity": 1, "odds": 14},
    {"favorite": "sonho", "quantity": 1, "odds": 15},
    {"favorite": "broa", "quantity": 10, "odds": 13, "second_choice": "cheese"},
    {"favorite": "broa", "quantity": 2, "odds": 14, "second_choice": "roll"},
    {"favorite": "broa", "quantity": 1, "odds": 15},
    {"favorite": "broa", "quantity": 1, "odds": 16}
  ]
}
END

cat > expected <<'END'
Bake 21 trays, using 21 of 60 oven spaces.

Product  Trays  Baked  Ordered   Sold  Left over  Sells out
cheese       5     50        0  41.85       8.15      43.9%
roll         5     50        0  43.08       6.92      49.2%
sonho        5     50        0  44.98       5.02      59.5%
broa         6     60        0  52.74       7.26      50.9%

Expected profit: 329.70
Sold and left over are averages, and sold includes the standing orders.

Favorite   Came  Served  Switched  Short  Nothing
cheese    13.27   11.94      0.51   0.05     0.77
roll      14.42   12.65      0.68   0.07     1.03
sonho     15.58   13.13      1.01   0.05     1.39
broa      16.73   14.86      0.76   0.04     1.07
Everyone  60.00   52.58      2.96   0.21     4.25
END
timeout 60 ./trays even_bags.json --customers > out
diff expected out
