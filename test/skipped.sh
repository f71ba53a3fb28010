#!/bin/sh
# A skipped field is rebuilt from its default, so a condition that reads one would test the wrong
# limit. This tries each way to read one, inside each shape, and all of them have to stop the build.
# tests/skipped.tests has the conditions that have to be allowed. Asking for such a stage as built
# has to stop the build too.
set -e
package=$PWD
folder=$(mktemp -d)
trap 'rm -r "$folder"' EXIT

cd "$folder"
stet new program tool empty
cd program
stet add "$package" local/partsheet

cat > src/main.stet <<'END'
import local/partsheet { E24, Ohms, Sheet, Stage }

type Limited { r: Ohms<E24>, limit: F64 = 1e6 }
Limited is Stage { may read, build; skip limit }

data Inner { a: Limited }
data Chain { next: Box<Chain>?, a: Limited }
type Choice = neither | again(Box<Choice>) | one(Limited)
type Other = distinct Limited
type Narrow = Limited where it.r > 0
type Flat<T> = distinct T

fn Limited.fits(self) -> Bool { F64(@r) <= @limit }
fn inspect<T>(_value: T) -> Bool { true }
END
cp src/main.stet types

# Takes the declaration of a type `Case`, and adds it with a call that reads it.
count=0
add_case() {
  count=$((count + 1))
  echo "$1" | sed "s/Case/Case$count/g" >> src/main.stet
  echo "  sheet.add(\"s\", List<Case$count>())" >> calls
}

own='type Case { r: Ohms<E24>, limit: F64 = 1e6 }'
line='Case is Stage { may read, build; skip limit }'
add_case "$own where F64(r) <= limit
$line"
add_case "$own where r > 0, limit < 1e6 or r > 1
$line"
add_case "$own
  claim F64(@r) <= @limit
$line"
add_case "$own
  claim @fits()
spec fn Case.fits(self) -> Bool { F64(@r) <= @limit }
$line"

# Takes a shape and a condition on its value X, and writes that on a record and on a field.
add_cases() {
  add_case "data Case { x: $1 } where $(echo "$2" | sed s/X/x/g)"
  add_case "data Case { x: ($1, Int) where $(echo "$2" | sed s/X/it.0/g) }"
}

# Each row has a shape, and the way from its value to the record inside, if there's one to write.
while IFS='|' read -r shape inside; do
  echo "$shape" >> shapes
  add_cases "$shape" 'inspect(X)'
  [ -n "$inside" ] || continue
  add_cases "$shape" "$inside.limit > 0.0"
  add_cases "$shape" "$inside.fits()"
done <<'END'
Limited|X
Inner|X.a
Narrow|X
Other|X.value
(Int, Limited)|X.1
[Limited; 2]|X[1]
List<Limited>|X[0]
List<List<Inner>>|X[0][X.size - 1].a
Map<Int, Limited>|X[0]
Map<Text, Limited>|X["low"]
Box<Limited>|X
Frozen<Inner>|X.value.a
Chain|X.a
Limited?|
(Int?, Limited?)|
Choice|
END

add_case 'data Case { x: Limited where it.fits() }'
add_case 'data Case { x: Limited? } where (x?.limit else 0.0) > 0.0'
add_case 'data Case { x: List<Limited> } where x.all(item => item.fits())'
add_case 'data Case { x: Choice } where not (x is :one(item) and item.limit > 0.0)'

# What the fields are called makes no difference, even if a name also means something else in a
# condition. Each record has a harmless field that a misread name would lead to.
for name in value size it self; do
  named="Named_$name"
  cat >> src/main.stet <<END
type $named { $name: Ohms<E24>, limit: F64 = 1e6 }
$named is Stage { may read, build; skip limit }
END
  while IFS='|' read -r shape inside; do
    add_cases "$shape" "$inside.limit > 0.0"
    add_cases "$shape" "inspect($inside)"
  done <<END
$named|X
Flat<$named>|X.value
Flat<Flat<$named>>|X.value.value
Flat<List<$named>>|X.value[0]
List<Flat<$named>>|X[0].value
Flat<Box<$named>>|X.value
END
  add_case "data Case { x: Flat<$named>? } where (x?.value.limit else 0.0) > 0.0"
  [ $name = self ] || add_case "data Case { $name: Limited, limit: F64 } where $name.limit > 0.0"
done

printf 'fn main() {\n  var sheet = Sheet.new()\n%s\n}\n' "$(cat calls)" >> src/main.stet

# Takes some words of the error. A case has at most one, so the counts only agree if each has one.
expect_each_refused() {
  stet check -v > errors 2>&1 || true
  if ! grep -q "^check: FAILED .*: $count errors" errors \
    || grep ' error: ' errors | grep -qv "$1"; then
    echo "expected each of the $count cases to be refused with \"$1\""
    cat errors
    exit 1
  fi
}

expect_each_refused 'could read the skipped field'

# The same shapes can be added, but none can be given back. Each follows a harmless field of its own
# kind, which mustn't end the search.
cp types src/main.stet
count=0
: > calls
echo 'Limited where it.r > 0' >> shapes
while read -r shape; do
  count=$((count + 1))
  cat >> src/main.stet <<END
data Case$count { a: Ohms<E24> where it > 0, b: List<Int>, c: (Int, Int?), d: Box<Int>, x: $shape }
END
  echo "  CALL(\"s\", List<Case$count>()MORE)" >> calls
done < shapes
cp src/main.stet types

# Takes a function to call on every case, and its further arguments.
write_calls() {
  cp types src/main.stet
  printf 'fn main() {\n  var sheet = Sheet.new()\n  sheet.add("s", 0)\n%s\n}\n' \
    "$(sed "s/CALL/$1/; s/MORE/$2/" calls)" >> src/main.stet
}

write_calls sheet.add_within ', 1.0'
stet check
write_calls '_ = partsheet.as_built' ''
expect_each_refused "can't be given back as built"
write_calls '_ = partsheet.as_built_within' ', 1.0'
expect_each_refused "can't be given back as built"
