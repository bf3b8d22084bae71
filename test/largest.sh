#!/bin/sh
# Plans the longest and thickest stems that are allowed, with price lists whose best plans are known.
# The functions print the stems and the price lists, and the seven runs are at the end.
set -eu

# It's measured at every millimeter. Its 1,000 defects overlap, and hold all of the upper half to the
# grade g19.
thickest_stem() {
  awk 'BEGIN {
    printf "{\"measurements\": ["
    for (at = 0; at <= 200000; at++) printf "%s{\"at_mm\": %d, \"diameter_mm\": 20000}", at ? "," : "", at
    printf "], \"defects\": ["
    for (i = 0; i < 1000; i++)
      printf "%s{\"from_mm\": %d, \"to_mm\": 200000, \"best_grade\": \"g19\"}", i ? "," : "", 100000 + i
    print "]}"
  }'
}

# Every 4 mm has room for a log of 1 mm at the full diameter, and the 3 mm above that log are a
# millimeter thinner in the middle. Every other one of those necks has rot too.
ribbed_stem() {
  awk 'BEGIN {
    printf "{\"measurements\": ["
    for (at = 0; at <= 200000; at++)
      printf "%s{\"at_mm\": %d, \"diameter_mm\": %d}", at ? "," : "", at, at % 4 < 2 ? 20000 : 19999
    printf "], \"defects\": ["
    for (at = 2; at < 200000; at += 8)
      printf "%s{\"from_mm\": %d, \"to_mm\": %d, \"best_grade\": null}", at == 2 ? "" : ",", at, at + 1
    print "]}"
  }'
}

# 20 grades of 50 lengths each. With trim and kerf, the shortest takes 2 m. It pays the most for the
# wood that it takes, which is 200 as g0 and 10 as g19.
many_offers() {
  awk 'BEGIN {
    printf "{\"grades\": ["
    for (g = 0; g < 20; g++) {
      printf "%s{\"name\": \"g%d\", \"min_diameter_mm\": 0, \"pricing\": \"per_log\", \"offers\": [", g ? "," : "", g
      for (i = 0; i < 50; i++) printf "%s{\"length_mm\": %d, \"price\": %d}", i ? "," : "", 1890 + 100 * i, 200 - 10 * g
      printf "]}"
    }
    print "]}"
  }'
}

# The same offers, with every scaling and 20 classes each. The stem is a millimeter too thick for g0,
# and reaches each offer's last class, which pays what the offer did above. So g1 brings 190.
many_offers_with_classes() {
  awk 'BEGIN {
    split("ends small_end middle solid", scalings)
    printf "{\"grades\": ["
    for (g = 0; g < 20; g++) {
      printf "%s{\"name\": \"g%d\", \"min_diameter_mm\": 0, \"max_diameter_mm\": %d, ", g ? "," : "", g, g ? 20000 : 19999
      printf "\"scaling\": \"%s\", \"pricing\": \"per_log\", \"offers\": [", scalings[g % 4 + 1]
      for (i = 0; i < 50; i++) {
        printf "%s{\"length_mm\": %d, \"price\": 0, \"classes\": [", i ? "," : "", 1890 + 100 * i
        for (c = 1; c < 20; c++) printf "{\"min_diameter_mm\": %d, \"price\": 999},", 1000 * c
        printf "{\"min_diameter_mm\": 20000, \"price\": %d}]}", 200 - 10 * g
      }
      printf "]}"
    }
    print "]}"
  }'
}

# The whole stem as one log, at the highest price for its solid volume.
one_solid_log() {
  cat <<END
{"grades": [{"name": "g19", "min_diameter_mm": 0, "scaling": "solid", "pricing": "per_cubic_meter",
  "offers": [{"length_mm": 200000, "price": 0,
    "classes": [{"min_diameter_mm": 20000, "price": 10000000000}]}]}]}
END
}

# Logs of 1 mm at the highest price, from a grade that takes only the full diameter.
strict_slices() {
  cat <<END
{"grades": [{"name": "g19", "min_diameter_mm": 20000, "pricing": "per_log",
  "offers": [{"length_mm": 1, "price": 10000000000}]}]}
END
}

# The same logs, from a grade that takes thinner wood but doesn't pay for it.
lenient_slices() {
  cat <<END
{"grades": [{"name": "g19", "min_diameter_mm": 19999, "pricing": "per_log",
  "offers": [{"length_mm": 1, "price": 0,
    "classes": [{"min_diameter_mm": 20000, "price": 10000000000}]}]}]}
END
}

# Takes the run's name, a price list, a stem and the options, and then the lengths and the value that
# the plan has to end with.
expect_plan() {
  "$2" > prices.json
  "$3" > stem.json
  "$PROGRAM" prices.json stem.json $4 > out || { echo "$1: exited with $?"; exit 1; }
  tail -n 2 out > ending
  printf '%s = 200000 mm\nvalue %s\n' "$5" "$6" | diff - ending || { echo "$1: wrong plan"; exit 1; }
}

expect_plan '1,000 offers' \
  many_offers thickest_stem '--kerf 10 --trim 100' \
  'logs 189000 + trim 10000 + kerf 1000 + waste 0' 10500.00

expect_plan 'the largest overlength leaves 10 mm on the last log, and saves its cut' \
  many_offers thickest_stem '--kerf 10 --trim 100 --overlength 200000' \
  'logs 189000 + trim 10010 + kerf 990 + waste 0' 10500.00

expect_plan '1,000 offers with scalings, classes and largest diameters' \
  many_offers_with_classes thickest_stem '--kerf 10 --trim 100' \
  'logs 189000 + trim 10000 + kerf 1000 + waste 0' 10000.00

expect_plan 'the most wood in one log' \
  one_solid_log thickest_stem '--kerf 0 --trim 0' \
  'logs 200000 + trim 0 + kerf 0 + waste 0' 628318584070000.00

expect_plan 'the most logs and the most money' \
  strict_slices thickest_stem '--kerf 0 --trim 0' \
  'logs 200000 + trim 0 + kerf 0 + waste 0' 2000000000000000.00

expect_plan '50,000 extras are all cut off for their necks' \
  strict_slices ribbed_stem '--kerf 0 --trim 0 --overlength 200000' \
  'logs 50000 + trim 0 + kerf 0 + waste 150000' 500000000000000.00

expect_plan 'where the necks are thick enough, only the extras with rot are cut off' \
  lenient_slices ribbed_stem '--kerf 0 --trim 0 --overlength 200000' \
  'logs 50000 + trim 75000 + kerf 0 + waste 75000' 500000000000000.00
