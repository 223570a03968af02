test ohms {
  5004      => "5.00 MΩ"
  15_640    => "15.6 MΩ"
  215_400   => "215 MΩ"
  1_170_000 => "1.17 GΩ"
}
