import ./part { Kind, Pair }
import ./series { Series }

fn field(name: Str, kind: Kind, series: Series, ideal: F64) -> Field {
  part = Part.nearest(kind, series, ideal) else panic("it's positive")
  Field { place: Place { stage: "input", field: name }, parts: :single(part) }
}

fn paired(name: Str, series: Series, ohms: F64) -> Field {
  pair = Pair.nearest(:resistor, series, ohms) else panic("it's positive")
  Field { place: Place { stage: "input", field: name }, parts: Parts.from_choice(:pair(pair)) }
}

fn summary(fields: [Field]) -> List<Text> {
  tally(fields).map(
    line => "{line.quantity()} × {line.part}: {line.places.map(place => place.field).join(" ")}"
  )
}

expect tally([]).is_empty()

test "different ideals that snap to one part share a line" {
  fields = [
    field("r1", :resistor, :e24, 9700.0),
    field("r2", :resistor, :e24, 4700.0),
    field("r3", :resistor, :e24, 10_400.0),
  ]

  expect summary(fields) == ["1 × 4.7 kΩ E24: r2", "2 × 10 kΩ E24: r1 r3"]
}

test "another kind, series or decade is another part" {
  fields = [
    field("a", :capacitor, :e24, 1.0),
    field("b", :resistor, :e24, 10.0),
    field("c", :resistor, :e96, 1.0),
    field("d", :resistor, :e24, 1.0),
  ]

  expect summary(fields)
    == ["1 × 1 Ω E24: d", "1 × 1 Ω E96: c", "1 × 10 Ω E24: b", "1 × 1 F E24: a"]
}

test "each part of a pair is counted on its ordinary line" {
  fields = [
    paired("a", :e3, 2_000.0),
    field("b", :resistor, :e3, 1_000.0),
    paired("c", :e3, 3_200.0),
  ]
  expect summary(fields) == ["4 × 1 kΩ E3: a 1/2 a 2/2 b c 2/2", "1 × 2.2 kΩ E3: c 1/2"]
}

test "a pair that's a whole stage has no field to name" {
  places = tally([paired("", :e3, 2_000.0)])[0].places
  expect places.map(place => place.field) == ["1/2", "2/2"]
  expect places.map(place => "{place}") == ["input 1/2", "input 2/2"]
}

type SmallValue = Int where 1 <= it <= 30

test "the quantities add up to the number of fields" (values: List<(Kind, SmallValue)>) {
  fields = values.map(((kind, value)) => field("x", kind, :e3, F64(value)))
  expect tally(fields).sum(line => line.quantity()) == fields.size
}
