#!/bin/sh
# Adds the package to a new project, as a user would, and releases the README's example there. An
# importer proves some of the package's claims again, so one that's proved here can still fail.
set -eu
package=$PWD
project=$(mktemp -d)
trap 'rm -rf "$project"' EXIT

cd "$project"
stet new . tool empty
stet add "$package" local/bytesample
awk '/^```stet/ { on = 1; next } /^```/ { on = 0 } on' "$package/README.md" > src/main.stet
stet release
out/main | grep -q '^session grew by '
