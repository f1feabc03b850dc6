#!/bin/sh
# Runs the built program, $PROGRAM, on mornings with two flavors at one price, where people take
# either. Every way to split the trays between the flavors earns exactly the same.
set -eu

cat > 35.json <<'END'
{
  "oven_space": 30,
  "products": [
    {"name": "white roll", "tray_size": 10, "tray_cost": 4, "price": 1},
    {"name": "brown roll", "tray_size": 10, "tray_cost": 4, "price": 1},
    {"name": "cream sonho", "tray_size": 10, "tray_cost": 15, "price": 4},
    {"name": "guava sonho", "tray_size": 10, "tray_cost": 15, "price": 4}
  ],
  "crowds": [{"customers": 35, "odds": 1}],
  "preferences": [
    {"favorite": "white roll", "second_choice": "brown roll", "odds": 2},
    {"favorite": "white roll", "second_choice": "brown roll", "quantity": 2, "odds": 3},
    {"favorite": "white roll", "second_choice": "brown roll", "quantity": 6, "odds": 3},
    {"favorite": "brown roll", "second_choice": "white roll", "odds": 2},
    {"favorite": "brown roll", "second_choice": "white roll", "quantity": 2, "odds": 3},
    {"favorite": "brown roll", "second_choice": "white roll", "quantity": 6, "odds": 3},
    {"favorite": "cream sonho", "second_choice": "guava sonho", "odds": 2},
    {"favorite": "cream sonho", "second_choice": "guava sonho", "quantity": 2, "odds": 3},
    {"favorite": "cream sonho", "second_choice": "guava sonho", "quantity": 6, "odds": 3},
    {"favorite": "guava sonho", "second_choice": "cream sonho", "odds": 2},
    {"favorite": "guava sonho", "second_choice": "cream sonho", "quantity": 2, "odds": 3},
    {"favorite": "guava sonho", "second_choice": "cream sonho", "quantity": 6, "odds": 3}
  ]
}
END

cat > expected <<'END'
Bake 12 trays, using 12 of 30 oven spaces.

Product      Trays  Baked  Ordered   Sold  Left over    Sells out
white roll       0      0        0   0.00       0.00  not on sale
brown roll       6     60        0  52.97       7.03        40.9%
cream sonho      0      0        0   0.00       0.00  not on sale
guava sonho      6     60        0  52.97       7.03        40.9%

Expected profit: 150.87
Sold and left over are averages, and sold includes the standing orders.

Favorite      Came  Served  Switched  Short  Nothing
white roll    8.75    0.00      8.26   0.00     0.49
brown roll    8.75    8.12      0.00   0.14     0.49
cream sonho   8.75    0.00      8.26   0.00     0.49
guava sonho   8.75    8.12      0.00   0.14     0.49
Everyone     35.00   16.24     16.52   0.28     1.96
END
timeout 60 "$PROGRAM" 35.json --customers > out
diff expected out

cat > expected <<'END'
Bake 20 trays, using 20 of 30 oven spaces.

Product      Trays  Baked  Ordered   Sold  Left over    Sells out
white roll       0      0        0   0.00       0.00  not on sale
brown roll      10    100        0  91.75       8.25        44.4%
cream sonho      0      0        0   0.00       0.00  not on sale
guava sonho     10    100        0  91.75       8.25        44.4%

Expected profit: 268.74
Sold and left over are averages, and sold includes the standing orders.
END
sed 's/"customers": 35/"customers": 60/' 35.json > 60.json
timeout 60 "$PROGRAM" 60.json > out
diff expected out

# Here only the rolls are alike.
cat > expected <<'END'
Bake 20 trays, using 20 of 30 oven spaces.

Product      Trays  Baked  Ordered   Sold  Left over    Sells out
white roll       0      0        0   0.00       0.00  not on sale
brown roll      10    100        0  91.75       8.25        44.4%
cream sonho      5     50        0  43.84       6.16        45.9%
guava sonho      5     50        0  43.84       6.16        45.9%

Expected profit: 269.37
Sold and left over are averages, and sold includes the standing orders.
END
sed -e '/"name": "guava/s/15, "price": 4/16, "price": 4.5/' \
  -e 's/"second_choice": "[a-z]* sonho", //' 60.json > rolls.json
timeout 60 "$PROGRAM" rolls.json > out
diff expected out
