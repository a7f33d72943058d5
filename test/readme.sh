#!/bin/sh
# Runs each example in README.md as a new user would, and compares what it prints with the text
# that's shown after it. It starts in the package's folder.
set -eu
package=$(pwd)
work=$(mktemp -d)
trap 'rm -rf "$work"' EXIT

awk -v work="$work" '
  /^```stet$/ { file = work "/" (++count) ".example"; next }
  /^```text$/ { file = work "/" count ".shown"; next }
  /^```$/ { file = "" }
  file { print > file }
' README.md

mkdir "$work/project"
cd "$work/project"
stet new . tool empty
stet add "$package" stone/vault
for example in "$work"/*.example; do
  cp "$example" src/main.stet
  stet run src/main.stet > "$work/printed"
  diff "${example%.example}.shown" "$work/printed"
done
