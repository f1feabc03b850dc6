#!/bin/sh
# Runs the built program, $PROGRAM, on the example bakery. It starts in an empty folder.
set -eu
example="$(dirname "$0")/../examples/padaria.json"

cat > expected <<'END'
Bake 8 trays, using 8 of 8 oven spaces.

Product        Trays  Baked  Ordered   Sold  Left over    Sells out
pão de queijo      3     36       10  32.38       3.62        44.6%
pão francês        3     48       20  43.10       4.90        34.1%
sonho              2     12        0  10.32       1.68        52.2%
broa               0      0        0   0.00       0.00  not on sale

Expected profit: 150.47
Sold and left over are averages, and sold includes the standing orders.
END
"$PROGRAM" "$example" > out
diff expected out

code=0
sed 's/"oven_space": 8/"oven_space": 2/' "$example" | "$PROGRAM" > out 2> err || code=$?
test "$code" = 1
test ! -s out
grep -qF "the standing orders need an oven_space of 3, but it's 2" err
