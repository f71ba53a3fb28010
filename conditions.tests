test terms_of {
  "a < b and\n  f(a and b, [c]) and c" => ["a < b", "f(a and b, [c])", "c"]
  "a and b or c"                       => ["a and b or c"]
  "a is some(r) and r < b"             => ["a is some(r) and r < b"]
  "if a and b \{ c } else \{ d }"      => ["if a and b \{ c } else \{ d }"]
  "a == \"x and y\""                   => ["a == \"x and y\""]
}

fn read_at(path: Str, condition: Str) -> Text {
  trails = parts_named(condition, ["x", "a", "b", "taps", "gain"])
  paths_read(trails, path, ["x.a.r", "x.a.r1", "x.b", "x.taps[0]", "x.taps[1]"]).join(" ")
}

test read_at {
  "", "x.a.r <= 5_000"                 => "x.a.r"
  "x", "1e3 <= a.r1 <= b * 4.6e-9"     => "x.a.r1 x.b"
  "x", "a?.r == @b"                    => "x.a.r x.b"
  "x", "taps[1] < b or b < limit"      => "x.taps[1] x.b"
  "x", "taps[Int(b)] < 5"              => "x.taps x.b"
  "x", "taps[1..].all(tap => tap < b)" => "x.taps x.b"
  "x", "a.r() < 5"                     => "x.a"
  "x", "fits(a, \"5 kΩ\")"             => "x.a"
  "x", "note != \"@ b\" and a.r > 0"   => "x.a.r"
  "x", "\"\{b}\" != \"\" and a.r > 0"  => "x.b x.a.r"
  "x", "mark != '\"' and a.r > 0"      => "x.a.r"
  "x", "fits(self)"                    => "x"
  "x", "gain > 1.0"                    => ""
  "x.a", "it.r <= 5_000"               => "x.a.r"
  "x.b", "it <= 5_000"                 => "x.b"
}
