#!/bin/sh
# Checks that the example in README.md prints what it says.
set -eu

project=$(dirname "$0")/..
sed -n '/^```text$/,/^```$/p' "$project/README.md" | sed '1d;$d' > expected
(cd "$project" && "$PROGRAM" example --top 1) > actual
diff expected actual
