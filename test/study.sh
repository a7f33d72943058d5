#!/bin/sh
# Runs the study that the package is tuned on, and compares its figures with the recorded ones. It
# starts in the package's folder.
set -eu
work=$(mktemp -d)
trap 'rm -rf "$work"' EXIT

stet build src/study/main.stet -o "$work/study"
"$work/study" > "$work/report"
diff test/study.txt "$work/report"
