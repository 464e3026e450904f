#!/bin/sh
# Runs the built program, $PROGRAM, in an empty folder.
set -eu

cat > deal.json <<'END'
{
  "as_of": "2025-06",
  "contract": {"years": [{"year": 2025}, {"year": 2026, "increase_percent": 4.5}]},
  "titles": [{"id": "algae", "name": "Algae", "price": 100}]
}
END

"$PROGRAM" --json deal.json > out
grep -qF '"future_fees": 104.50' out
cat deal.json | "$PROGRAM" --json | diff out -

code=0
echo '{' | "$PROGRAM" > out 2> err || code=$?
[ "$code" = 1 ]
[ ! -s out ]
[ -s err ]
