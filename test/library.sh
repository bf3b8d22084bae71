#!/bin/sh
# Tests what another project can call, once it has added the library. It runs in an empty folder.
set -eu

library=$(cd "$(dirname "$0")/.." && pwd)

stet new caller tool empty > out
cd caller
stet add "$library" forest/bucking > out

# The search prices a log with a helper that panics on more wood than one stem can hold, such as a
# season's harvest. So a caller mustn't be able to reach it.
cat > src/main.stet <<END
import forest/bucking { Pricing }

fn main() { Console.print("{Pricing.per_cubic_meter.value(95, 70_000)}") }
END

if stet run src/main.stet > out 2>&1 || ! grep -q 'error: not-public: `Pricing' out; then
  echo "expected the call of Pricing.value not to compile, but got: $(cat out)"
  exit 1
fi
