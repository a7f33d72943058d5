#!/bin/sh
# Optimized as a caller's build is, with or without AVX-512, the default nave's reports have their
# recorded figures and take under a second. It starts in the package's folder.
set -eu
work=$(mktemp -d)
trap 'rm -rf "$work"' EXIT

stet build test/reports.stet -o "$work/wide"
stet build test/reports.stet --no-avx512 -o "$work/narrow"
for program in wide narrow; do
  "$work/$program" --time > "$work/report"
  diff test/reports.txt "$work/report"
done
