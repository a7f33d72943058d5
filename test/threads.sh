#!/bin/sh
# Runs the built demo on a vault of 113,049 unknowns. Unlike the tests, this uses real threads and
# real vector instructions. It starts in the package's folder.
set -eu
work=$(mktemp -d)
trap 'rm -rf "$work"' EXIT

stet build src/demo/main.stet -o "$work/demo"
for threads in 1 2 3 4 8 4; do
  STET_CORES=$threads "$work/demo" > "$work/report"
  diff test/nave.txt "$work/report"
done

# If the vault is free to slide, each run names the same unknown.
for threads in 1 4; do
  status=0
  STET_CORES=$threads "$work/demo" --slide > "$work/report" 2> "$work/complaint" || status=$?
  test "$status" -eq 1
  test ! -s "$work/report"
  echo "error: nothing stops point 20168 from moving along x" | diff - "$work/complaint"
done

# Narrower vectors give the same figures.
stet build src/demo/main.stet --no-avx512 -o "$work/narrow"
"$work/narrow" > "$work/report"
diff test/nave.txt "$work/report"
