test is_within {
  "a.r", ""       => true
  "a.r", "a"      => true
  "a.r", "a.r"    => true
  "a[0]", "a"     => true
  "a.r1", "a.r"   => false
  "a", "a.r"      => false
  "a[10]", "a[1]" => false
}

test shared_path {
  "a.low", "a.high" => "a"
  "a.r1", "a.r"     => "a"
  "a[1].r", "a[10]" => "a"
  "a.r", "a.r"      => "a.r"
  "a.r", "b.r"      => ""
}

test holders {
  "a[1].r" => ["a[1]", "a", ""]
  "[1]"    => [""]
}

test collection_path {
  "a.r", ""                      => "a.r"
  "a[1].taps[2]", ""             => "a"
  "a[1].taps[2]", "a[1]"         => "a[1].taps"
  "a[1].taps[2]", "a[1].taps[2]" => "a[1].taps[2]"
}
