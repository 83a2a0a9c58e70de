// Works out the flags for opening a file. Each argument overrides the defaults and the arguments
// before it, as a config file, an environment variable and a command line might.
import flagword { Layer, Override, Schema }

const open_flags = Schema([
  :mode("access", 0o3, [("read", 0), ("write", 1), ("both", 2)]),
  :flag("create", 0o100),
  :flag("exclusive", 0o200),
  :flag("truncate", 0o1000),
  :flag("append", 0o2000),
  :flag("close-on-exec", 0o2000000),
  :alias("new", "create | exclusive"),
  :alias("overwrite", "write | create | truncate"),
  :alias("log", "write | create | append"),
  :requires("exclusive", "create"),
  :requires_any("truncate", ["access=write", "access=both"]),
  :excludes("append", "truncate"),
  :forbids("access=3"),
])

const defaults = open_flags.parse("read | close-on-exec")

fn main() -> u8 {
  stack = Env.args().map(argument => open_flags.parse_override(argument.utf8_lossy())) catch error {
    Log.line("bad argument: {error}")
    return 2
  }

  folded = Override.fold(stack)
  Console.print("the change is {open_flags.format_override(folded)}")
  Console.print("clear 0x{folded.clear.hex(1)}, set 0x{folded.set.hex(1)}")

  layers = List.filled_by(stack.size, at => Layer { label: "argument {at + 1}", change: stack[at] })
  traced = open_flags.trace(defaults, layers)
  Console.print("0x{traced.word.hex(1)} is {open_flags.format(traced.word)}")
  for rule in traced.broken { Console.print("rejected: {rule}") }

  if traced.broken.is_empty() { 0 } else { 1 }
}
