test parse_command {
  "count"        => :count
  "gather"       => :gather
  "gather now"   => none
  "free5m"       => none
  "free 1s"      => :free(1s)
  "free \t 045m" => :free(45m)
  "free 240m"    => :free(240m)
  "free 14400s"  => :free(240m)
}

test "a name keeps its capitals and inner spaces" {
  expect parse_command("DISMISS \t Mary  Lou") == :dismiss("Mary  Lou")
  expect parse_command("dismiss dismiss") == :dismiss("dismiss")
  expect parse_command("dismiss") == :dismiss("") and parse_command("dismissAnn") is none
  expect parse_command("FREE 5M") == :free(5m)
}

test "a length is one whole number and its unit" {
  length = each("m", "+5m", "5 m", "5ms", "1h", "1m30s", "5m 5m", "1_0s", "５m", "5é")
  expect parse_command("free {length}") == :free(none)
}

test "no huge length wraps round to a good one" {
  number = each("307445734561825861", "9223372036854775807", "18446744073709551617")
  expect parse_command("free {number}{each("s", "m")}") == :free(none)
}
