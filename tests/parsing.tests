// Examples of reading expressions, and of how a bad one is reported.
import flagword { Override, ParseError, Schema }
import ./helpers { basic, files, refusal, two_values }

fn word_of(expression: Str) -> u64 { files.parse(expression) }

test word_of {
  ""                                => 0
  " \t\n"                           => 0
  "0"                               => 0
  "read|write"                      => 0x3
  " read , + write | sync = full\n" => 0x23
  "sync=all"                        => 0x20
  "sync=3"                          => 0x30
  "level=5"                         => 0x8100
  "read|0x8000000000000000"         => 0x8000_0000_0000_0001
  "sync=full|sync=data"             => 0x10
  "0xff|-write|-sync|-0x80"         => 0x4d
}

test "an expression as an override mentions only its own bits" {
  expect files.parse_override("read,-write") == Override(clear: 0x2, set: 0x1)
  expect files.parse_override("sync=data") == Override(clear: 0x20, set: 0x10)
  expect files.parse_override("-sync") == Override(clear: 0x30)
  expect files.parse_override("") == Override()
}

test refusal {
  files, "read|"               => ParseError { at: 5, term: "", problem: :missing_name }
  files, "read||write"         => ParseError { at: 5, term: "", problem: :missing_name }
  files, "-"                   => ParseError { at: 0, term: "-", problem: :missing_name }
  files, "=full"               => ParseError { at: 0, term: "=full", problem: :missing_name }
  files, " read | wirte"       => ParseError { at: 8, term: "wirte", problem: :unknown_name }
  files, "READ"                => ParseError { at: 0, term: "READ", problem: :unknown_name }
  files, "read write"          => ParseError { at: 0, term: "read write", problem: :unknown_name }
  files, "--read"              => ParseError { at: 0, term: "--read", problem: :unknown_name }
  files, "é|read"              => ParseError { at: 0, term: "é", problem: :unknown_name }
  files, "0644"                => ParseError { at: 0, term: "0644", problem: :bad_number }
  files, "0x10000000000000000" => ParseError { at: 0, term: "0x10000000000000000", problem: :bad_number }
  files, "sync"                => ParseError { at: 0, term: "sync", problem: :missing_value }
  files, "sync= "              => ParseError { at: 0, term: "sync=", problem: :missing_value }
  files, "read=1"              => ParseError { at: 0, term: "read=1", problem: :unexpected_value }
  files, "1=1"                 => ParseError { at: 0, term: "1=1", problem: :unexpected_value }
  files, "-sync=full"          => ParseError { at: 0, term: "-sync=full", problem: :unexpected_value }
  files, "sync=fast"           => ParseError { at: 0, term: "sync=fast", problem: :unknown_value }
  files, "sync=full=1"         => ParseError { at: 0, term: "sync=full=1", problem: :unknown_value }
  files, "sync=4"              => ParseError { at: 0, term: "sync=4", problem: :value_too_large }
}

const two_autos = Schema([:mode("color", 0x1, [("auto", 1)]), :mode("pager", 0x2, [("auto", 1)])])

fn message_of(schema: Schema, expression: Str) -> Text? {
  refusal(schema, expression).map(error => "{error}")
}

test message_of {
  basic, "create||append"           => "can't read '' at byte 7: a name or a number is missing"
  basic, "0644"                     => "can't read '0644' at byte 0: that isn't a 64-bit number such as 9, 0x1f, 0o17 or 0b11"
  basic, "create, sync"             => "can't read 'sync' at byte 8: a mode needs a value"
  basic, "sync=4"                   => "can't read 'sync=4' at byte 0: the number doesn't fit in the mode"
  files, "read | sync=fast | write" => "can't read 'sync=fast' at byte 7: the mode has no such value"
  basic, "read|bogus|write"         => "can't read 'bogus' at byte 5: nothing has that name"
  basic, "write=1"                  => "can't read 'write=1' at byte 0: only a mode that's being set can have a value"
  basic, "read|write|create"        => "can't read 'write' at byte 5: {two_values}"
  basic, "create|-write"            => "can't read '-write' at byte 7: a value can't be turned off, so write '-access' to reset its mode"
  basic, "-full"                    => "can't read '-full' at byte 0: a value can't be turned off, so write '-sync' to reset its mode"
  two_autos, "auto"                 => "can't read 'auto' at byte 0: several modes have that value, so write it as mode=value"
  files, "-frozen"                  => "can't read '-frozen' at byte 0: the alias turns something off, so there's no knowing what to put back"
}
