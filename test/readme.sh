#!/bin/sh
# Runs the commands in README.md's sh blocks, and expects the output in its text blocks.
set -eu

top=$(cd "$(dirname "$0")/.." && pwd)
blocks() { awk -v kind="$1" '/^```/ { is_in = $0 == "```" kind; next } is_in' "$top/README.md"; }

mkdir tmp
ln -s "$PROGRAM" tmp/main
cp -R "$top/demo" demo
blocks sh > example
blocks text > expected
test -s expected
sh -e example > output 2>&1 || { cat output; exit 1; }
diff expected output
