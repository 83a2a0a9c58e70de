test is_name {
  "read"     => true
  "no-delay" => true
  "4k"       => true
  "größe"    => true
  ""         => false
  "-read"    => false
  "+read"    => false
  "a b"      => false
  "a|b"      => false
  "a,b"      => false
  "a=b"      => false
  "8"        => false
  "0xff"     => false
}

test parse_number {
  "0"                    => 0
  "420"                  => 420
  "0o644"                => 420
  "0b101"                => 5
  "0XfF"                 => 255
  "0xffffffffffffffff"   => u64.max_value()
  "18446744073709551615" => u64.max_value()
  "18446744073709551616" => none
  "0x10000000000000000"  => none
  "0644"                 => none
  "0x"                   => none
  "0b2"                  => none
  ""                     => none
}
