#!/bin/sh
# Tests what another project can call, once it has added the library. It runs in an empty folder.
set -eu

library=$(cd "$(dirname "$0")/.." && pwd)

# Exporting a type exports its `pub` methods too, so a helper can slip out unseen. These are all the
# functions that a caller may reach. Breaking a `require` panics, so README.md has to name each one.
cat > expected <<END
PriceList.new
PriceList.rank_of
Stem.diameter_at require at <= @length()
Stem.length
Stem.new
plan
END

stet doc "$library/bucking.stet" > interface
sed -n -e 's|  //.*||' -e 's|^pub fn \([^(]*\)(.*\( require .*\)|\1\2|p' \
  -e 's|^pub fn \([^(]*\)(.*|\1|p' interface | LC_ALL=C sort | diff expected -

stet new caller tool empty > out
cd caller
stet add "$library" forest/bucking > out

# README.md's program runs as it's printed there.
sed -n '/^```stet$/,/^```$/p' "$library/README.md" | sed '/^```/d' > src/main.stet
stet run src/main.stet > out
printf 'saw, 1000 to 5100 mm: 42.49\nsaw, 5108 to 9208 mm: 27.27\n' | diff - out

# A caller can set a scaling, classes and a largest diameter, and read what each log got.
cat > src/main.stet <<END
import forest/bucking { DiameterClass, Grade, Job, Measurement, Offer, PriceList, Scaling, Stem }

fn main() {
  stem = Stem.new([Measurement { at: 0, diameter: 420 }, Measurement { at: 6000, diameter: 300 }])
  classes: List<DiameterClass> = [DiameterClass { min_diameter: 320, price: 112 }]
  saw = Grade {
    name: "saw",
    min_diameter: 250,
    max_diameter: 400,
    scaling: Scaling.small_end,
    pricing: :per_cubic_meter,
    offers: [Offer { length: 4000, price: 100, classes }],
  }

  plan = bucking.plan(Job { stem, prices: PriceList.new([saw]), kerf: 8, trim: 100 })
  for log in plan.logs { Console.print("{log.from} {log.scaled_diameter} {log.price} {log.value}") }
}
END

stet run src/main.stet > out
echo '951 320 112.00 36.03' | diff - out

# README.md's program, with an overlength that lets its last log run to the top.
sed -n '/^```stet$/,/^```$/p' "$library/README.md" |
  sed -e '/^```/d' -e 's/trim: 100/trim: 100, overlength: 300/' > src/main.stet
stet run src/main.stet > out
printf 'saw, 1000 to 5100 mm: 42.49\nsaw, 5108 to 9500 mm: 27.27\n' | diff - out

# The search prices a log with a helper that panics on more wood than one stem can hold, such as a
# season's harvest. So a caller mustn't be able to reach it.
cat > src/main.stet <<END
import forest/bucking { Pricing }

fn main() { Console.print("{Pricing.per_cubic_meter.value(95, 70_000)}") }
END

if stet run src/main.stet > out 2>&1 || ! grep -q 'error: not-public: `Pricing' out; then
  echo "expected the call of Pricing.value not to compile, but got: $(cat out)"
  exit 1
fi
