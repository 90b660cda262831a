#!/bin/sh
# Runs the slow checks on the ordinary build, each in an empty folder. They use four ports, from
# PORT up, and take a few minutes.
set -e
cd "$(dirname "$0")/.."
stet build
export PROGRAM="$PWD/tmp/main" PORT="${PORT:-7100}"
folders=$(mktemp -d)
trap 'rm -rf "$folders"' EXIT

for script in "$PWD"/slow/*.stet; do
  (cd "$(mktemp -d -p "$folders")" && stet run "$script")
  echo "passed: $script"
done
