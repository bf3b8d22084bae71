#!/bin/sh
# Plans a stem of 100 mm by price lists of 200,000 offers, divided in several ways. Each run takes
# under a second if its time is in step with the list's size, and half a minute or more if each
# entry is compared with the others.
set -eu

# Prints a price list, given some pairs of how many grades and how many offers each of them has.
# Every offer pays 1, and each grade's lengths count up from 1.
price_list() {
  echo "$@" | awk '{
    printf "{\"grades\": ["
    for (pair = 1; pair < NF; pair += 2) for (i = 0; i < $pair; i++) {
      printf "%s{\"name\": \"g%06d\", ", rank ? "," : "", rank
      printf "\"min_diameter_mm\": 0, \"pricing\": \"per_log\", \"offers\": ["
      for (mm = 1; mm <= $(pair + 1); mm++) printf "%s{\"length_mm\": %d, \"price\": 1}", (mm > 1 ? "," : ""), mm
      printf "]}"
      rank++
    }
    print "]}"
  }'
}

# Prints the stem, with this many defects. Each names a grade of its own.
stem() {
  awk -v defects="$1" 'BEGIN {
    printf "{\"measurements\": [{\"at_mm\": 0, \"diameter_mm\": 300}, {\"at_mm\": 100, \"diameter_mm\": 300}], "
    printf "\"defects\": ["
    for (i = 0; i < defects; i++)
      printf "%s{\"from_mm\": 0, \"to_mm\": 100, \"best_grade\": \"g%06d\"}", i ? "," : "", i
    print "]}"
  }'
}

# Checks the exit code and the last line of output. The limit is on the processor's time, so that a
# busy machine doesn't matter.
failures=0
expect_quickly() {
  code=0
  (ulimit -t 10; exec "$PROGRAM" prices.json stem.json --kerf 8 --trim 10 --overlength 20) > out 2>&1 || code=$?
  if [ "$code" != "$2" ] || [ "$(tail -n 1 out)" != "$3" ]; then
    echo "$1: expected exit code $2 and '$3' within 10 s, but got $code and '$(tail -n 1 out)'"
    failures=$((failures + 1))
  fi
}

stem 0 > stem.json
for shape in '1 200000' '2 100000' '20 10000' '200 1000' '2000 100' '20000 10' '200000 1' \
  '1 100000 100000 1' '100000 1 1 100000' '1 200000 200000 0'; do
  price_list "$shape" > prices.json
  expect_quickly "grades and offers $shape" 0 'value 5.00'
done

price_list 1 200000 | sed 's/"length_mm": 200000/"length_mm": 199999/' > prices.json
expect_quickly 'a repeated length' 1 'buck: prices.json: grades[0].offers[199999] repeats a length'

price_list 200000 1 | sed 's/g199999/g199998/' > prices.json
expect_quickly 'a repeated name' 1 'buck: prices.json: grades[199999] has the same name as an earlier grade'

price_list 200000 1 > prices.json
stem 200000 > stem.json
expect_quickly 'a defect for each grade' 0 'value 5.00'

[ "$failures" = 0 ]
