test time {
  0      => "0m 00s"
  3599   => "59m 59s"
  360009 => "100h 00m 09s"
}

test output {
  200, 240_000 => "3.000"
  1, 36_000    => "0.1000"
  1, 7_000_000 => "0.0005143"
}

expect percent(1, 3) == "33.3%"

test bar {
  0, 4, 2                             => ""
  3, 4, 2                             => "█▌"
  Int.max_value(), Int.max_value(), 2 => "██"
}
