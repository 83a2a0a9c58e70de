#!/bin/sh
# Adds the package to a new program as a user would, and releases some programs that use it. That
# proves many of the package's claims again, and without proofs/found, which `stet add` doesn't copy.
set -eu

package=$PWD
work=$(mktemp -d)
trap 'rm -rf "$work"' EXIT

cd "$work"
stet new importer tool empty
cd importer
stet add "$package" local/flagword

# Runs the release with the given arguments, and compares its exit code with the first.
exits_with() {
  expected=$1
  shift
  code=0
  out/main "$@" > "$work/printed" || code=$?
  if [ "$code" != "$expected" ]; then
    echo "with arguments '$*', it exited with $code and not $expected"
    exit 1
  fi
}

# The README's example.
sed -n '/^```stet$/,/^```$/p' "$package/README.md" | grep -v '^```' > src/main.stet
stet release
exits_with 0
diff - "$work/printed" <<'END'
rw|sync=data|0x100
clear 50, set 4
append requires write, but the word has -write|append
END

# A program that must not panic, and only asks whether a word is allowed.
cat > src/main.stet <<'END'
must not panic

import local/flagword { Schema }

const options = Schema([
  :flag("read", 0x1),
  :flag("write", 0x2),
  :flag("append", 0x4),
  :requires("append", "write"),
])

fn main() -> u8 {
  if options.allows(u64(Env.args().size)) { 0 } else { 1 }
}
END
stet release
exits_with 0 a b c
exits_with 1 a b c d
exits_with 0 a b c d e f
