test clock_time {
  0    => "7:00"
  59   => "7:59"
  60   => "8:00"
  1019 => "23:59"
  1020 => "23:59"
  9000 => "23:59"
}
