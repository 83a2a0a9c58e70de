#!/bin/sh
# Adds the package to a new program as a user would, and releases the README's example. That proves
# many of the package's claims again, and without proofs/found, which `stet add` doesn't copy.
set -eu

package=$PWD
work=$(mktemp -d)
trap 'rm -rf "$work"' EXIT

cd "$work"
stet new importer tool empty
cd importer
stet add "$package" local/flagword
sed -n '/^```stet$/,/^```$/p' "$package/README.md" | grep -v '^```' > src/main.stet
stet release

out/main > "$work/printed"
diff - "$work/printed" <<'END'
rw|sync=data|0x100
clear 50, set 4
append requires write, but the word has -write|append
END
