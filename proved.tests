test "a design with every shape is accepted" {
  section = Section { q: 0.707, r: 10e3, c: 1e-9 }
  var sheet = Sheet.new()
  add_design(edit sheet, "s", Design {
    title: "anti-alias",
    budget: 1.25,
    input: section,
    sections: [section],
    chain: Chain { r: 1_000, next: Box.of(Chain { r: 1_000, next: none }) },
    feedback: :tee(1_000, 1_000),
    trim: 1_000,
    taps: Map.of_pairs([("low", Ohms<E192>(100))]),
    pair: (100, Frozen.of(section)),
    loads: [100, 100],
    output: section,
    bleeder: Bleeder(1_000),
  })

  expect sheet.lines().sum(line => line.quantity()) == 18
}

test "an amplifier is accepted or refused by its snapped values" {
  input = Section { q: 0.707, r: 10e3, c: 1e-9 }
  var sheet = Sheet.new()
  expect add_amplifier(edit sheet, "s", Amplifier { load: 4_900, input }) succeeds
  expect add_amplifier(edit sheet, "s", Amplifier { load: 4_950, input }) fails Refused { .. }
}

expect sheet_of_each((611, 611, 611, 611, 611, 611, 611)).lines().size == 7
