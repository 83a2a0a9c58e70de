#!/bin/sh
# A guard that only claims rule out passes this package's `must not panic`, but not an importer's. So
# none may be left, apart from two in declaring a schema, which a constant does at build time.
# slow/importer.sh tries real importers, and is too slow for the gate.
set -eu

report=$(stet check -v flagword.stet 2>&1)
left=$(echo "$report" | grep -E ': (counted|unproved|slow-guard):' | sed -E 's/:[0-9]+:[0-9]+:.* guard on (.*) can.t fail.*/: \1/')
expected='names.stet: the `where`
tables.stet: `u16(@terms.size)`'

if [ "$left" != "$expected" ]; then
  printf 'These guards are left:\n%s\n' "$left"
  exit 1
fi
