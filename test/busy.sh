#!/bin/sh
# Runs the built program, $PROGRAM, on a busy morning with a roomy oven, and on the largest numbers
# that a file may hold.
set -eu

# slow/busy_is_best.sh shows that this mix is the best.
cat > expected <<'END'
Bake 9 trays, using 9 of 40 oven spaces.

Product  Trays  Baked  Ordered   Sold  Left over  Sells out
cheese       3     48       10  45.95       2.05      62.8%
roll         3     60       20  52.60       7.40      25.3%
sonho        2     24        0  19.38       4.62      23.4%
broa         1     10        0   8.73       1.27      55.4%

Expected profit: 240.05
Sold and left over are averages, and sold includes the standing orders.
END
"$PROGRAM" "$(dirname "$0")/mornings/busy.json" > out
diff expected out

# The standing orders pay 2 * 10^18 and cost 2 * 10^9. The 20 customers pay 2 * 10^10, and their two
# trays cost 2 * 10^9.
max=1000000000
cat > huge.json <<END
{
  "oven_space": $max,
  "products": [
    {"name": "a", "tray_size": $max, "tray_cost": $max, "price": $max, "standing_order": $max},
    {"name": "b", "tray_size": $max, "tray_cost": $max, "price": $max, "standing_order": $max},
    {"name": "c", "tray_size": 1, "tray_space": $max, "tray_cost": 0, "price": $max}
  ],
  "crowds": [{"customers": 20, "odds": $max}],
  "preferences": [{"favorite": "a", "odds": $max}, {"favorite": "b", "odds": $max}]
}
END
"$PROGRAM" huge.json > out
grep -qxF "Bake 4 trays, using 4 of $max oven spaces." out
grep -qxF "Expected profit: 2000000016000000000.00" out

# If they take 50 each, they pay 10^12.
sed 's/"favorite"/"quantity": 50, &/g' huge.json | "$PROGRAM" --customers > out
grep -qxF "Expected profit: 2000000996000000000.00" out
grep -qx "Everyone *20.00 *20.00 *0.00 *0.00 *0.00" out
