#!/bin/sh
# Plans the longest and thickest stem that's allowed, with price lists whose best plans are known.
set -eu

expect_ending() {
  tail -n 2 out > ending
  printf '%s\nvalue %s\n' "$1" "$2" | diff - ending
}

# Prints a stem that's measured at every millimeter. Its 1,000 defects overlap, and hold all of the
# upper half to the grade g19.
awk 'BEGIN {
  printf "{\"measurements\": ["
  for (at = 0; at <= 200000; at++) printf "%s{\"at_mm\": %d, \"diameter_mm\": 20000}", at ? "," : "", at
  printf "], \"defects\": ["
  for (i = 0; i < 1000; i++)
    printf "%s{\"from_mm\": %d, \"to_mm\": 200000, \"best_grade\": \"g19\"}", i ? "," : "", 100000 + i
  print "]}"
}' > stem.json

# 20 grades of 50 lengths each. With trim and kerf, the shortest takes 2 m. It pays the most for the
# wood that it takes, which is 200 as g0 and 10 as g19.
awk 'BEGIN {
  printf "{\"grades\": ["
  for (g = 0; g < 20; g++) {
    printf "%s{\"name\": \"g%d\", \"min_diameter_mm\": 0, \"pricing\": \"per_log\", \"offers\": [", g ? "," : "", g
    for (i = 0; i < 50; i++) printf "%s{\"length_mm\": %d, \"price\": %d}", i ? "," : "", 1890 + 100 * i, 200 - 10 * g
    printf "]}"
  }
  print "]}"
}' > many.json

"$PROGRAM" many.json stem.json --kerf 10 --trim 100 > out
expect_ending 'logs 189000 + trim 10000 + kerf 1000 + waste 0 = 200000 mm' 10500.00

# The last log has 10 mm above it, so overlength saves its cut.
"$PROGRAM" many.json stem.json --kerf 10 --trim 100 --overlength 200000 > out
expect_ending 'logs 189000 + trim 10010 + kerf 990 + waste 0 = 200000 mm' 10500.00

# The same offers, with every scaling and 20 classes each. The stem is a millimeter too thick for g0,
# and reaches each offer's last class, which pays what the offer did above. So g1 brings 190.
awk 'BEGIN {
  split("ends small_end middle solid", scalings)
  printf "{\"grades\": ["
  for (g = 0; g < 20; g++) {
    printf "%s{\"name\": \"g%d\", \"min_diameter_mm\": 0, \"max_diameter_mm\": %d, ", g ? "," : "", g, g ? 20000 : 19999
    printf "\"scaling\": \"%s\", \"pricing\": \"per_log\", \"offers\": [", scalings[g % 4 + 1]
    for (i = 0; i < 50; i++) {
      printf "%s{\"length_mm\": %d, \"price\": 0, \"classes\": [", i ? "," : "", 1890 + 100 * i
      for (c = 1; c < 20; c++) printf "{\"min_diameter_mm\": %d, \"price\": 999},", 1000 * c
      printf "{\"min_diameter_mm\": 20000, \"price\": %d}]}", 200 - 10 * g
    }
    printf "]}"
  }
  print "]}"
}' > mills.json

"$PROGRAM" mills.json stem.json --kerf 10 --trim 100 > out
expect_ending 'logs 189000 + trim 10000 + kerf 1000 + waste 0 = 200000 mm' 10000.00

# The most solid wood in one log, at the highest price.
cat > solid.json <<END
{"grades": [{"name": "g19", "min_diameter_mm": 0, "scaling": "solid", "pricing": "per_cubic_meter",
  "offers": [{"length_mm": 200000, "price": 0,
    "classes": [{"min_diameter_mm": 20000, "price": 10000000000}]}]}]}
END

"$PROGRAM" solid.json stem.json --kerf 0 --trim 0 > out
expect_ending 'logs 200000 + trim 0 + kerf 0 + waste 0 = 200000 mm' 628318584070000.00

# The most logs and the most money that the limits allow.
cat > slices.json <<END
{"grades": [{"name": "g19", "min_diameter_mm": 20000, "pricing": "per_log",
  "offers": [{"length_mm": 1, "price": 10000000000}]}]}
END

"$PROGRAM" slices.json stem.json --kerf 0 --trim 0 > out
expect_ending 'logs 200000 + trim 0 + kerf 0 + waste 0 = 200000 mm' 2000000000000000.00

# 50,000 logs of 1 mm, each with 3 mm above it that no log can begin in, since it's too thin. So
# each of those extras has a neck, and is cut off. Every other one has rot too.
awk 'BEGIN {
  printf "{\"measurements\": ["
  for (at = 0; at <= 200000; at++)
    printf "%s{\"at_mm\": %d, \"diameter_mm\": %d}", at ? "," : "", at, at % 4 < 2 ? 20000 : 19999
  printf "], \"defects\": ["
  for (at = 2; at < 200000; at += 8)
    printf "%s{\"from_mm\": %d, \"to_mm\": %d, \"best_grade\": null}", at == 2 ? "" : ",", at, at + 1
  print "]}"
}' > ribbed.json

"$PROGRAM" slices.json ribbed.json --kerf 0 --trim 0 --overlength 200000 > out
expect_ending 'logs 50000 + trim 0 + kerf 0 + waste 150000 = 200000 mm' 500000000000000.00

# The same logs, from a grade that takes the thinner wood but doesn't pay for it. Now only the
# extras with rot are cut off.
cat > lenient.json <<END
{"grades": [{"name": "g19", "min_diameter_mm": 19999, "pricing": "per_log",
  "offers": [{"length_mm": 1, "price": 0,
    "classes": [{"min_diameter_mm": 20000, "price": 10000000000}]}]}]}
END

"$PROGRAM" lenient.json ribbed.json --kerf 0 --trim 0 --overlength 200000 > out
expect_ending 'logs 50000 + trim 75000 + kerf 0 + waste 75000 = 200000 mm' 500000000000000.00
