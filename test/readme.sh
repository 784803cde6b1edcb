#!/bin/sh
# Runs README.md's examples with the real clock. Every line that it shows has to be printed, apart
# from the dates.
set -eu
readme="$(dirname "$0")/../README.md"

# It's about noon in this zone, so the day can't end partway through.
export TZ="LOCAL$(( $(date -u +%k) - 12 ))"

hair() { "$PROGRAM" "$@"; }

# Prints the fenced blocks in one language, after skipping that many of them.
blocks() {
  awk -v fence="\`\`\`$1" -v skip="$2" '
    /^```/ { is_wanted = $0 == fence && ++seen > skip; next }
    is_wanted' "$readme"
}

without_dates() { sed -E 's/[0-9]{4}-[0-9]{2}-[0-9]{2}/DATE/g; s/^[A-Za-z]+day [0-9]+ [A-Za-z]+ [0-9]{4}/DATE/'; }

# The first block builds the program.
blocks sh 1 > examples.sh
. ./examples.sh > output
without_dates < output > printed
blocks text 0 | without_dates > shown
grep -q WARNING shown
if grep -vxF -f printed shown; then
  echo "README.md shows those lines, but its examples didn't print them"
  exit 1
fi
