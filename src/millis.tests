test parse {
  "500ms"  => 500
  "1.5s"   => 1500
  "2m30s"  => 150_000
  "0s"     => 0
  "-1s"    => none
  "1500us" => none
  "15"     => none
  ""       => none
}

test text {
  0         => "0ms"
  999       => "999ms"
  1250      => "1.25s"
  60_000    => "1m"
  60_020    => "1m20ms"
  3_605_000 => "1h5s"
  -40       => "-40ms"
}

test "a length reads back as it was written" (length: u32) {
  expect parse(text(length)) == Int(length)
}
