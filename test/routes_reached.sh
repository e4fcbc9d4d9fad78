#!/bin/sh
# Fails if the access test leaves a route untried. That's only a note in `stet test`, but it stops
# `stet release`, and nothing then shows that the route keeps workers apart.
set -eu
project=$(dirname "$0")/..

# This works on a copy, since the run that started it is still using the project's tmp/.
copy=$(mktemp -d)
trap 'rm -rf "$copy"' EXIT
for part in package.stet saved share site src; do cp -R "$project/$part" "$copy"; done
cd "$copy"

status=0
stet test --only "each route keeps workers apart" > report 2>&1 || status=$?
cat report
[ $status = 0 ]
grep -q '^Tested .* 1 test passed' report
if grep -q '^Not tested' report; then exit 1; fi
