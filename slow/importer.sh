#!/bin/sh
# Adds the package to a new program as a user would, and releases some programs that use it. That
# proves many of the package's claims again, and without proofs/found, which `stet add` doesn't copy.
set -eu

package=$PWD
work=$(mktemp -d)
trap 'rm -rf "$work"' EXIT

cd "$work"
stet new importer tool empty
cd importer
stet add "$package" local/flagword

# Runs the release with the given arguments, and compares its exit code with the first.
exits_with() {
  expected=$1
  shift
  code=0
  out/main "$@" > "$work/printed" || code=$?
  if [ "$code" != "$expected" ]; then
    echo "with arguments '$*', it exited with $code and not $expected"
    exit 1
  fi
}

# The README's example.
sed -n '/^```stet$/,/^```$/p' "$package/README.md" | grep -v '^```' > src/main.stet
stet release
exits_with 0
diff - "$work/printed" <<'END'
rw|data|0x100
clear 50, set 4
-write|append|sync=0
append requires write, but the word has -write|append
append requires write, but the word has append from config, -write from user
END

# A program that must not panic, and only asks whether a word is allowed.
cat > src/main.stet <<'END'
must not panic

import local/flagword { Schema }

const options = Schema([
  :flag("read", 0x1),
  :flag("write", 0x2),
  :flag("append", 0x4),
  :requires("append", "write"),
])

fn main() -> u8 {
  if options.allows(u64(Env.args().size)) { 0 } else { 1 }
}
END
stet release
exits_with 0 a b c
exits_with 1 a b c d
exits_with 0 a b c d e f

# A program that must not panic, and makes every call that there is on a constant schema.
cat > src/main.stet <<'END'
must not panic

import local/flagword { Layer, Override, Schema }

const options = Schema([
  :flag("read", 0x1),
  :flag("write", 0x2),
  :flag("größe", 0x4),
  :mode("level", 0xff00, [("high", 200)]),
  :alias("rw", "read | write"),
  :alias("readonly", "-write"),
  :requires("level=high", "write"),
])

fn run() -> Bool {
  stack = Env.args().map(argument => options.parse_override(argument.utf8_lossy()))
  change = Override(set: 0x80).then(Override.fold(stack))
  word = change.apply(options.parse("rw"))

  var line = "{options.format(change.mask())} {change.holds_in(word)} {options.allows(word)} "
  options.format_to(edit line, word)
  Console.print(line)
  options.check(word) catch violation {
    Console.print("{violation}")

    traced = options.trace(0x3, stack.map(said => Layer { label: "user", change: said }))
    Console.print(options.format_override(options.change_between(0x3, traced.word)))
    for share in traced.shares { Console.print(options.format_override(share)) }
    for rule in traced.broken { Console.print("{rule}") }
    return false
  }

  true
}

fn main() -> u8 {
  is_allowed = run() catch error {
    Console.print("{error}")
    return 2
  }

  if is_allowed { 0 } else { 1 }
}
END
stet release
exits_with 0 'größe, -read'
echo 'readonly|read|größe|0x80 true true write|größe|0x80' | diff - "$work/printed"
exits_with 1 readonly level=high
diff - "$work/printed" <<'END'
write|level=255|0x80 true false readonly|read|high|0x80
level=high requires write, but the word has -write|level=high
readonly|high
readonly
high
level=high requires write, but the word has -write from user, level=high from user
END
exits_with 2 'größe | -readonly'
diff - "$work/printed" <<'END'
can't read '-readonly' at byte 10: the alias turns nothing on, so it can't be turned off
END
