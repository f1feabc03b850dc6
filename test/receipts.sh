#!/bin/sh
# Runs the built program, $PROGRAM, on a busy by-the-bag morning, and then on the same morning
# written as 20,000 till receipts.
set -eu

# Each line has some odds, and the rest of a preference.
cat > kinds <<'END'
10 "favorite": "cheese", "second_choice": "roll", "quantity": 6, "second_quantity": 4
20 "favorite": "cheese", "quantity": 2
15 "favorite": "roll", "second_choice": "broa", "quantity": 6, "second_quantity": 1
5 "favorite": "roll", "quantity": 10
20 "favorite": "roll", "quantity": 2
10 "favorite": "sonho", "second_choice": "cheese", "second_quantity": 2
10 "favorite": "sonho", "quantity": 2
10 "favorite": "broa", "second_choice": "roll", "second_quantity": 4
END

# Writes the file, with the preferences from standard input, one on each line.
bakery() {
  cat <<END
{
  "oven_space": 30,
  "products": [
    {"name": "cheese", "tray_size": 12, "tray_cost": 12, "price": 2.5, "standing_order": 10},
    {"name": "roll", "tray_size": 20, "tray_cost": 9, "price": 1, "standing_order": 20},
    {"name": "sonho", "tray_size": 6, "tray_cost": 15, "price": 6},
    {"name": "broa", "tray_size": 4, "tray_cost": 10, "price": 5}
  ],
  "crowds": [
    {"customers": 50, "odds": 1}, {"customers": 60, "odds": 2}, {"customers": 70, "odds": 1}
  ],
  "preferences": [$(paste -s -d , -)]
}
END
}

while read -r odds kind; do echo "{$kind, \"odds\": $odds}"; done < kinds | bakery > short.json
while read -r odds kind; do
  yes "{$kind, \"odds\": 1}" | head -n $((200 * odds))
done < kinds | bakery > long.json

"$PROGRAM" short.json --customers > expected
grep -qxF "Expected profit: 216.23" expected

# It takes about a second, as the short form does.
timeout 30 "$PROGRAM" long.json --customers > out
diff expected out
