#!/bin/sh
# Runs fill/main.stet, which is too slow unless it's optimized. It starts in the package's folder.
set -eu
work=$(mktemp -d)
trap 'rm -rf "$work"' EXIT

stet build test/fill/main.stet -o "$work/fill"
"$work/fill"
