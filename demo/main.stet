// Works out the flags for opening a file. Each argument overrides the defaults and the arguments
// before it, as a config file, an environment variable and a command line might.
import flagword { Override, Schema }

const open_flags = Schema([
  :mode("access", 0o3, [("read", 0), ("write", 1), ("both", 2)]),
  :flag("create", 0o100),
  :flag("exclusive", 0o200),
  :flag("truncate", 0o1000),
  :flag("append", 0o2000),
  :flag("close-on-exec", 0o2000000),
  :alias("new", "create | exclusive"),
  :alias("overwrite", "access=write | create | truncate"),
  :alias("log", "access=write | create | append"),
  :requires("exclusive", "create"),
  :requires_any("truncate", ["access=write", "access=both"]),
  :excludes("append", "truncate"),
  :forbids("access=3"),
])

const defaults = open_flags.parse("access=read | close-on-exec")

fn main() -> u8 {
  stack = Env.args().map(argument => open_flags.parse_override(argument.utf8_lossy())) catch error {
    Log.line("bad argument: {error}")
    return 2
  }

  folded = Override.fold(stack)
  word = folded.apply(defaults)
  Console.print("clear 0x{folded.clear.hex(1)}, set 0x{folded.set.hex(1)}")
  Console.print("0x{word.hex(1)} is {open_flags.format(word)}")

  open_flags.check(word) catch violation {
    Console.print("rejected: {violation}")
    return 1
  }

  0
}
