test "a design with every shape is accepted" {
  section = Section { q: 0.707, r: 10e3, c: 1e-9 }
  design = Design {
    title: "anti-alias",
    budget: 1.25,
    input: section,
    sections: [section],
    chain: Chain { r: 1_000, next: Box.of(Chain { r: 1_000, next: none }) },
    feedback: :tee(1_000, 1_000),
    trim: 1_000,
    taps: Map.of_pairs([("low", Ohms<E192>(100))]),
    pair: (100, Frozen.of(section)),
    loads: [100, 100],
    output: section,
    bleeder: Bleeder(1_000),
  }

  var sheet = Sheet.new()
  add_design(edit sheet, "s", design)
  expect sheet.lines().sum(line => line.quantity()) == 18

  add_design_within(edit sheet, "s", design, 0.0)
  expect sheet.lines().sum(line => line.quantity()) == 36
  expect build_design(design) == design and build_design_within(design, 0.0) == design
}

test "an amplifier is accepted or refused by its snapped values" {
  input = Section { q: 0.707, r: 10e3, c: 1e-9 }
  var sheet = Sheet.new()
  expect add_amplifier(edit sheet, "s", Amplifier { load: 4_900, input }) succeeds
  expect add_amplifier(edit sheet, "s", Amplifier { load: 4_950, input }) fails Refused { .. }
}

test "an amplifier comes back with what was ordered" {
  input = Section { q: 0.707, r: 10e3, c: 4.32e-9 }
  (sheet, built) = order_amplifier(Amplifier { load: 4_990, input }, 1.0)
  expect sheet.lines().size == 5
  expect built == Amplifier { load: 4_980, input: Section { ..input, c: 4.3e-9 } }
}

expect sheet_of_each((611, 611, 611, 611, 611, 611, 611)).lines().size == 7

test "a move leaves one reel of a value that every series has" {
  sheet = sheet_of_each((100, 100, 100, 100, 100, 100, 100))
  expect moved_lines(sheet, :resistor, :e192).map(line => line.quantity()) == [7]
}
