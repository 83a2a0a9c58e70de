test is_name {
  "read"     => true
  "no-delay" => true
  "4k"       => true
  "größe"    => true
  ""         => false
  "-read"    => false
  "+read"    => false
  "a b"      => false
  "a\u{1}"   => false
  "a\u{7f}"  => false
  "a|b"      => false
  "a,b"      => false
  "a=b"      => false
  "8"        => false
  "0xff"     => false
}

test parse_number {
  "0"                    => 0
  "420"                  => 420
  "0o644"                => 420
  "0b101"                => 5
  "0XfF"                 => 255
  "0xffffffffffffffff"   => u64.max_value()
  "18446744073709551615" => u64.max_value()
  "18446744073709551616" => none
  "0x10000000000000000"  => none
  "0644"                 => none
  "0x"                   => none
  "0b2"                  => none
  ""                     => none
}

// A miss gives the same answer slowly, so no proof or comparison would notice one.
test "usual terms are found in the index, with the padding that people write" {
  var holders = Holders()
  holders["full"] = :value(Override(clear: 0x30, set: 0x20))
  var known = Names(holders)
  known.add_flag("read", 0x1)
  known.add_mode("sync", 0x30, [("full", 2)])
  known.add_alias("safe", "read|sync=full", Scope { position: 2, holders })
  known.finish()

  for text in ["read", "-read", "+read", " read ", " +safe", "-safe"] { expect known.finds(text) }
  for text in ["sync=full", "full", " +full", "sync=3", "-sync"] { expect known.finds(text) }
}

test "spelling modes in both forms leaves room in the index for an alias after them" {
  var known = Names(Map())
  for mode in 0..14 { known.add_mode("mode{mode}", u64(0xf) << (4 * mode), []) }
  known.add_alias("last", "mode0=1", Scope { position: 14, holders: Map() })
  known.finish()
  expect known.finds("last") and known.finds("-last")
}

fn Names.finds(self, text: Str) -> Bool {
  var bytes = window.empty()
  _ = window.fill(edit bytes, text)
  (start, size) = window.trimmed(bytes, 0, text.size)
  @index.find(@terms, bytes, start, size)?.meaning == @parse(text)
}
