import system { FakeEnv, FakeLog, FakeStdout }

// The exit code, and the lines that were printed.
fn run_demo(arguments: List<Text>) -> (u8, List<Text>) {
  var stdout = FakeStdout.new()
  code = with Console = edit stdout, Log = FakeLog.new(), Env = FakeEnv { arguments } { main() }
  (code, stdout.out.utf8_lossy().lines().map(line => "{line}"))
}

test "later arguments override earlier ones" {
  (code, lines) = run_demo(["log", "-append, truncate", "-close-on-exec | 0x4000"])
  expect code == 0
  expect lines == [
    "the change is overwrite|-append|-close-on-exec|0x4000",
    "clear 0x80402, set 0x4241",
    "0x4241 is overwrite|0x4000",
  ]
}

test "it prints what README.md shows" {
  expect run_demo(["write | create", "log", "-append, truncate"]).1 == [
    "the change is overwrite|-append",
    "clear 0x402, set 0x241",
    "0x80241 is overwrite|close-on-exec",
  ]

  expect run_demo(["log", "truncate"]).1[..3] == [
    "the change is overwrite|log",
    "clear 0x2, set 0x641",
    "0x80641 is overwrite|log|close-on-exec",
  ]
}

test "a mode's value goes by its own name" {
  (code, lines) = run_demo(["write | create"])
  expect code == 0
  expect lines == [
    "the change is write|create",
    "clear 0x2, set 0x41",
    "0x80041 is write|create|close-on-exec",
  ]
}

test "a word that breaks a rule is explained" {
  (code, lines) = run_demo(["log", "truncate"])
  expect code == 1
  expect lines.last()
    == "rejected: append excludes truncate, but the word has append from argument 1, truncate from argument 2"
}

test "every broken rule is printed, with its blame" {
  (code, lines) = run_demo(["exclusive", "truncate"])
  expect code == 1
  expect lines[3..] == [
    "rejected: exclusive requires create, but the word has -create from defaults, exclusive from argument 1",
    "rejected: truncate requires access=write or access=both, but the word has access=read from defaults, truncate from argument 2",
  ]
}

test "a misspelled name prints no word" {
  (code, lines) = run_demo(["lgo"])
  expect code == 2 and lines.is_empty()
}

test "two values of a mode are refused in one argument, but not in two" {
  (code, lines) = run_demo(["read|write|create"])
  expect code == 2 and lines.is_empty()
  expect run_demo(["read", "write|create"]).0 == 0
}
