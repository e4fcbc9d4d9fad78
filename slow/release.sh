#!/bin/sh
# Takes the first step of README.md's "Putting it online" on a clean checkout of the last commit,
# and starts what that builds. It takes a few minutes.
set -eu
checkout=$(mktemp -d)
trap 'rm -rf "$checkout"' EXIT
git clone --quiet "$(dirname "$0")/.." "$checkout"
cd "$checkout"

step=$(sed -n '/^## Putting it online/,$p' README.md | grep -o '`stet release[^`]*`' | head -n 1)
sh -c "$(echo "$step" | tr -d '`')"

port=${PORT:-8090}
HOST=127.0.0.1 PORT=$port ADMIN_EMAIL=sue@example.com ADMIN_PASSWORD=a-long-password \
  timeout 60 out/main &
server=$!
trap 'kill $server; wait; rm -rf "$checkout"' EXIT
curl --silent --show-error --fail --retry 20 --retry-delay 1 --retry-connrefused \
  --output /dev/null "http://127.0.0.1:$port/healthz"
echo "The release is built, and starts."
