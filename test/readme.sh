#!/bin/sh
# Follows README.md as a new user would: adds the package to a project of their own, runs the
# example, and compares what it prints. The name, the code and the output are all read from
# README.md, so none of them can go stale.
set -eu

package=$PWD
readme=$package/README.md
work=$(mktemp -d)
trap 'rm -rf "$work"' EXIT

name=$(sed -n 's|.*`stet add PATH/TO/THIS/FOLDER \([^`]*\)`.*|\1|p' "$readme")
sed -n '/^```stet$/,/^```$/ { /^```/!p; }' "$readme" > "$work/example.stet"
sed -n '/^That prints:$/,/^[^ ]/ s/^    //p' "$readme" > "$work/expected"
if [ -z "$name" ] || [ ! -s "$work/example.stet" ] || [ ! -s "$work/expected" ]; then
  echo "couldn't find the \`stet add\` line, the example and its output in README.md" >&2
  exit 1
fi

mkdir -p "$work/carrier/src"
cd "$work/carrier"
grep '^stet ' "$package/package.stet" > package.stet
cp ../example.stet src/main.stet
stet add "$package" "$name"
stet run > ../printed
diff -u ../expected ../printed
