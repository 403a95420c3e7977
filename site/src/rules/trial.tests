test read_start {
  "1"     => 1
  " 42 "  => 42
  "9999"  => 9999
  "0"     => none
  "-7"    => none
  "10000" => none
  "2.5"   => none
  "x"     => none
  ""      => none
}

test other_start {
  1, 0       => 2
  1, 9997    => 9999
  7, 5       => 6
  7, 6       => 8
  9999, 0    => 1
  9999, 9997 => 9998
}
