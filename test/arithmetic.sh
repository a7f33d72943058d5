#!/bin/sh
# The figures carry between machines because floats only meet + - * / and sqrt. This looks for a call
# of any other function that rounds, in the package's own code.
set -eu

others='mul_add|a?(sin|cos|tan)h?|(sin|cos)_full_range|atan2|exp|exp2|expm1|ln|log1p|log2|log10'
others="$others|pow|powi|cbrt|hypot|erfc?|gamma|ln_gamma|normal|length|normalize"
status=0
grep -nE "\.($others)\(|^import math" ./*.stet sparse/*.stet stone/*.stet || status=$?
test "$status" -eq 1
