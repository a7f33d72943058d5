#!/bin/sh
# The figures carry between machines because floats only meet + - * / and sqrt. This checks that in
# the source and in a built program. Both list what's allowed, so anything new is refused until
# someone has looked at how it rounds. It starts in the package's folder.
set -eu
work=$(mktemp -d)
trap 'rm -rf "$work"' EXIT

# The libraries that the package may import, and the functions on floats that it may call. Apart
# from sqrt, none of those functions rounds.
libraries='codec|parallel|random|sha256|vectors'
exact='abs|bits|epsilon|from_bits|infinity|is_finite|is_nan|max_value|sign|smallest_normal|sqrt'

refuse() {
  if [ -s "$work/found" ]; then
    echo "$1:" >&2
    cat "$work/found" >&2
    exit 1
  fi
}

# Every folder counts, except those of the programs that use the package, and of what's built.
sources=$(find . -name '*.stet' | grep -vE '^\./(src|test|tmp|out|dist)/')
echo "$sources" | grep -q sparse/strips.stet

grep -nE '^import ' $sources \
  | grep -vE ":import (\.\.?/|($libraries)( |\$))" > "$work/found" || true
grep -nE '^import .*/(src|test|tmp|out|dist)/' $sources >> "$work/found" || true
refuse "These imports aren't known to keep to basic arithmetic"

# The toolchain lists the functions on floats, so one that's added to it is refused too. So are
# those of the allowed libraries that might use them, and the tests of the processor.
others=$(stet doc F64 --quiet | sed -nE 's/^fn F64\.([a-z0-9_]+).*/\1/p' | grep -vxE "$exact")
echo "$others" | grep -qx mul_add
others="$(echo "$others" | tr '\n' '|')normal|length|normalize|normalize_or_zero|mix"
grep -nE "\.($others)\(|\bF32\b|\bhas_(\w*vectors|avx512)\(" $sources > "$work/found" || true
refuse "These lines go beyond basic arithmetic"

if ! command -v nm > /dev/null; then
  echo "nm isn't installed, so only the source was checked" > "${SKIP_FILE:-/dev/stderr}"
  exit 0
fi

# A development build keeps a symbol for each function on floats that isn't one instruction, even
# if only a library calls it. answers.stet makes its own inputs with ldexp, which is exact.
stet build --dev test/answers.stet -o "$work/answers"
stet build --dev test/reports.stet -o "$work/reports"
nm "$work/answers" "$work/reports" | sed -E 's/.* //; s/[#<].*//' | sort -u > "$work/functions"
grep -qx 'strips.finish_diagonal' "$work/functions"
grep -qx 'least_reach.best_line' "$work/functions"
grep -q 'greatest_push$' "$work/functions"
grep -q '^prelude\.F64\.' "$work/functions"
grep -E '^prelude\.F(32|64)\.|multiply_add' "$work/functions" \
  | grep -vxE "prelude\.F64\.($exact|frexp|ldexp_far_|scaled_far_)" > "$work/found" || true
refuse "The built package calls these"
