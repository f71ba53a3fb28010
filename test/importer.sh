#!/bin/sh
# Adds the package to a new program, as a user would. The README's examples have to print what
# they show, and a record that could hide a component or its range has to stop the build.
set -e
package=$PWD
folder=$(mktemp -d)
trap 'rm -r "$folder"' EXIT

# Takes a language and a number, and prints that one of its blocks.
readme_block() {
  awk -v start="\`\`\`$1" -v wanted="$2" '
    /^```/ { inside = $0 == start && ++seen == wanted; next }
    inside' "$package/README.md"
}

cd "$folder"
stet new program tool empty
cd program
stet add "$package" local/partsheet

for number in 1 2 3 4; do
  readme_block stet $number > src/main.stet
  stet prove
  stet build -o example
  ./example > printed

  # Printing a sheet adds a blank line after it.
  { readme_block text $number; echo; } | diff - printed
done

# Takes the declaration of a type `Hiding`, a value of it, and some words of the error.
expect_refused() {
  cat > src/main.stet <<END
import local/partsheet
type Resistor = partsheet.Ohms<partsheet.E24>
$1

fn main() {
  var sheet = partsheet.Sheet.new()
  sheet.add("s", $2)
}
END
  if stet check > errors 2>&1 || ! grep -qF "$3" errors; then
    echo "expected an error with \"$3\" for: $1"
    cat errors
    exit 1
  fi
}

expect_refused 'data Hiding { spares: Deque<Resistor> }' 'Hiding { spares: Deque() }' \
  'the part `spares`'
expect_refused 'type Hiding { r: Resistor }' 'Hiding { r: 100 }' \
  'can lend its private fields'
expect_refused 'data Hiding { r: partsheet.Ohms<Int> }' 'Hiding { r: 100 }' \
  'Name one of the series'
expect_refused 'data Hiding { counts: Map<Resistor, Int> }' 'Hiding { counts: Map() }' \
  'needs a key'

# 4_950 snaps to 5.1 kΩ, which is over this stage's limit, but not over the default.
expect_refused 'type Hiding { r: Resistor, limit: F64 = 1e6 } where F64(r) <= limit
Hiding is partsheet.Stage { may read, build; skip limit }' 'Hiding { r: 4_950, limit: 5_000 }' \
  'could read the skipped field `Hiding.limit`'

# The same goes for a limit inside a distinct type, whose own `value` isn't the field of that name.
for condition in 'out.value.fits()' 'F64(out.value.value) <= out.value.limit'; do
  expect_refused "type Trim { value: Resistor, limit: F64 = 1e6 }
Trim is partsheet.Stage { may read, build; skip limit }
fn Trim.fits(self) -> Bool { F64(@value) <= @limit }
type Output = distinct Trim
data Hiding { out: Output } where $condition" \
    'Hiding { out: Output(Trim { value: 4_950, limit: 5_000 }) }' \
    'could read the skipped field `Trim.limit`'
done

# Stet doesn't run a claim that calls a plain method on self, so the package can't test a range
# that's written that way. It's the importer's own proof that has to turn it down.
cat > src/main.stet <<'END'
import local/partsheet { E24, Ohms, Sheet, Stage }

type Claimed { r: Ohms<E24> }
  claim @fits()

fn Claimed.fits(self) -> Bool { @r <= 5_000 }

Claimed is Stage { may read, build }

fn main() {
  var sheet = Sheet.new()
  sheet.add("s", Claimed { r: 4_950 })
}
END
if stet prove > errors 2>&1 || ! grep -q '^src/main.stet:4: this claim is false' errors; then
  echo "expected the claim that can't be tested to be reported as false"
  cat errors
  exit 1
fi
