#!/bin/sh
# README.md's examples, which are its `sh` blocks, run one after another and print its `text` blocks.
set -eu

top=$(cd "$(dirname "$0")/.." && pwd)
blocks() { sed -n '/^```'"$1"'$/,/^```$/ { /^```/!p; }' "$top/README.md"; }

cp -R "$top/demo" demo
mkdir tmp
cd tmp
ln -s "$PROGRAM" uphill

blocks sh > ../examples
blocks text > ../expected
test -s ../expected
sh -e ../examples > ../printed 2>&1 || { cat ../printed; exit 1; }
diff ../expected ../printed
