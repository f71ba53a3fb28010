// Compares whole sheets with a plain model that's written from the spec, in whole ohms.
import partsheet { E6, E12, Ohms, Sheet }
import ./helpers { summary }

// Neither range ends on a member of its series, so values snap out of both ends.
data Divider { top: Ohms<E12> where 105 <= it <= 960, bottom: Ohms<E6> where 105 <= it <= 960 }

type Ideal = Int where 105 <= it <= 960

const e12: [Int] = [100, 120, 150, 180, 220, 270, 330, 390, 470, 560, 680, 820, 1000]
const e6: [Int] = [100, 150, 220, 330, 470, 680, 1000]

fn nearest(ideal: Int, members: [Int]) -> Int {
  var best = members[0]
  for member in members {
    if (member - ideal).abs() < (best - ideal).abs() { best = member }
  }

  best
}

data Use { ohms: Int, series: Text, place: Text }

fn expect_model_sheet(designs: [(Ideal, Ideal)]) {
  var sheet = Sheet.new(), ordered = List<Use>()
  for at, (top, bottom) in designs {
    fields = [
      Use { ohms: nearest(top, e12), series: "E12", place: "s{at}.top" },
      Use { ohms: nearest(bottom, e6), series: "E6", place: "s{at}.bottom" },
    ]

    outside = fields.filter(use => not (105 <= use.ohms <= 960)).map(use => use.place)
    if outside.is_empty() { ordered.extend(fields) }

    var refused = List<Text>()
    sheet.add("s{at}", Divider {
      top: Ohms<E12>(F64(top)),
      bottom: Ohms<E6>(F64(bottom)),
    }) catch e {
      refused = e.refusals.map(refusal => "{refusal.place}")
    }

    expect refused == outside
  }

  var expected = List<Text>()
  for ohms in e12 {
    for series in ["E6", "E12"] {
      places =
        ordered.filter(use => use.ohms == ohms and use.series == series).map(use => use.place)
      if places.size > 0 {
        expected.push("{places.size} × {ohms} Ω {series}: {places.join(" ")}")
      }
    }
  }

  expect summary(sheet) == expected
}

test "a sheet agrees with the model" (designs: List<(Ideal, Ideal)>) { expect_model_sheet(designs) }

test "a sheet with every whole value in the range agrees with the model" {
  var designs = List<(Ideal, Ideal)>()
  for ohms in 105..=960 {
    designs.extend([(Ideal(ohms), Ideal(330)), (Ideal(330), Ideal(ohms))])
  }

  expect_model_sheet(designs)
}
