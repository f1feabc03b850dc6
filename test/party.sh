#!/bin/sh
# Runs the built program, $PROGRAM, on a dozen party orders of 25 or 50 savories each.
set -eu

cat > boxes.json <<'END'
{
  "oven_space": 40,
  "products": [
    {"name": "coxinha", "tray_size": 25, "tray_cost": 12, "price": 1.5},
    {"name": "kibe", "tray_size": 25, "tray_cost": 13, "price": 1.5},
    {"name": "esfiha", "tray_size": 25, "tray_cost": 11, "price": 1.4},
    {"name": "empada", "tray_size": 25, "tray_cost": 15, "price": 1.8}
  ],
  "crowds": [{"customers": 12, "odds": 1}],
  "preferences": [
    {"favorite": "coxinha", "quantity": 25, "second_choice": "kibe", "odds": 1},
    {"favorite": "coxinha", "quantity": 50, "second_choice": "kibe", "odds": 1},
    {"favorite": "kibe", "quantity": 25, "second_choice": "esfiha", "odds": 1},
    {"favorite": "kibe", "quantity": 50, "second_choice": "esfiha", "odds": 1},
    {"favorite": "esfiha", "quantity": 25, "second_choice": "empada", "odds": 1},
    {"favorite": "esfiha", "quantity": 50, "second_choice": "empada", "odds": 1},
    {"favorite": "empada", "quantity": 25, "second_choice": "coxinha", "odds": 1},
    {"favorite": "empada", "quantity": 50, "second_choice": "coxinha", "odds": 1}
  ]
}
END

cat > expected <<'END'
Bake 21 trays, using 21 of 40 oven spaces.

Product  Trays  Baked  Ordered    Sold  Left over    Sells out
coxinha      4    100        0   86.97      13.03        70.6%
kibe         7    175        0  130.49      44.51        36.4%
esfiha       0      0        0    0.00       0.00  not on sale
empada      10    250        0  207.04      42.96        42.3%

Expected profit: 409.86
Sold and left over are averages, and sold includes the standing orders.
END
timeout 10 "$PROGRAM" boxes.json > out
diff expected out

# Now one kind of order isn't a whole box.
sed '/"favorite": "coxinha"/s/25/24/' boxes.json > 24.json
timeout 60 "$PROGRAM" 24.json > out
test "$(awk 'NR >= 4 && NR <= 7 { printf "%s ", $2 }' out)" = "4 7 0 10 "
grep -qxF "Expected profit: 408.09" out

cat > expected <<'END'
Bake 11 trays, using 11 of 40 oven spaces.

Product  Trays  Baked  Ordered   Sold  Left over    Sells out
coxinha      2     50        0  40.03       9.97        63.1%
kibe         4    100        0  67.29      32.71        32.4%
esfiha       0      0        0   0.00       0.00  not on sale
empada       5    125        0  97.88      27.12        48.5%

Expected profit: 186.16
Sold and left over are averages, and sold includes the standing orders.

Favorite  Came  Served  Switched  Short  Nothing
coxinha   1.50    0.92      0.53   0.01     0.04
kibe      1.50    1.33      0.00   0.07     0.10
esfiha    1.50    0.00      1.35   0.00     0.15
empada    1.50    1.28      0.15   0.02     0.04
Everyone  6.00    3.53      2.04   0.10     0.33
END
sed 's/"customers": 12/"customers": 6/' 24.json | timeout 10 "$PROGRAM" --customers > out
diff expected out

# With trays of 24, the mixes reach 20 million shelves between them, so they're taken in batches.
sed 's/"tray_size": 25/"tray_size": 24/' boxes.json | timeout 60 "$PROGRAM" > out
test "$(awk 'NR >= 4 && NR <= 7 { printf "%s ", $2 }' out)" = "4 7 0 10 "
grep -qxF "Expected profit: 397.99" out
