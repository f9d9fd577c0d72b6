#!/bin/sh
# Runs each example in README.md, and compares what it prints with the text block that follows it.
set -eu

rm -rf tmp/readme
mkdir -p tmp/readme

# Inside its own folder, the package has no scope.
sed 's|^import campus/fairlog|import fairlog|' README.md | awk '
  /^```stet$/ { count += 1; file = "tmp/readme/example_" count ".stet"; next }
  /^```text$/ { file = "tmp/readme/example_" count ".expected"; next }
  /^```$/ { file = "" }
  file != "" { print > file }
'

for example in tmp/readme/*.stet; do
  stet run "$example" > "${example%.stet}.actual"
  diff "${example%.stet}.expected" "${example%.stet}.actual"
done

rm -r tmp/readme
