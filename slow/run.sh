#!/bin/sh
# Runs scripts that take too long for the gate, as in `slow/run.sh slow/*.py`, from the project's
# top. Each starts as those in test/ do.
set -e
stet build
export PROGRAM="$PWD/tmp/main" PORT="${PORT:-7400}" PYTHONPATH="$PWD/test"
scratch=$(mktemp -d)
trap 'rm -rf "$scratch"' EXIT
for script in "$@"; do
  path=$(realpath "$script")
  (cd "$(mktemp -d -p "$scratch")" && python3 -B "$path")
done
