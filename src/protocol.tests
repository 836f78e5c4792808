test centimes_text {
  0                     => "0"
  1                     => "0.5"
  200                   => "100"
  203                   => "101.5"
  1_999_999_999_999_997 => "999999999999998.5"
}
