#!/bin/sh
# Tests what another project can call, once it has added the library. It runs in an empty folder.
set -eu

library=$(cd "$(dirname "$0")/.." && pwd)

# Exporting a type exports its `pub` methods too, so a helper can slip out unseen. These are all the
# functions that a caller may reach. Breaking a `require` panics, so README.md has to name each one.
cat > expected <<END
PriceList.new
PriceList.rank_of
Stem.diameter_at require at <= @length()
Stem.length
Stem.new
plan
END

stet doc "$library/bucking.stet" > interface
sed -n -e 's|  //.*||' -e 's|^pub fn \([^(]*\)(.*\( require .*\)|\1\2|p' \
  -e 's|^pub fn \([^(]*\)(.*|\1|p' interface | LC_ALL=C sort | diff expected -

stet new caller tool empty > out
cd caller
stet add "$library" forest/bucking > out

# The search prices a log with a helper that panics on more wood than one stem can hold, such as a
# season's harvest. So a caller mustn't be able to reach it.
cat > src/main.stet <<END
import forest/bucking { Pricing }

fn main() { Console.print("{Pricing.per_cubic_meter.value(95, 70_000)}") }
END

if stet run src/main.stet > out 2>&1 || ! grep -q 'error: not-public: `Pricing' out; then
  echo "expected the call of Pricing.value not to compile, but got: $(cat out)"
  exit 1
fi
