#!/bin/sh
# Times surveys in which thousands of runs hang without repeating, and so take their whole limit.
# They need an optimized build, which a plain `stet test --scripts` doesn't make, so run this as:
#
#   stet build -o mcheck && PROGRAM=$PWD/mcheck slow/hanging_surveys.sh
set -eu

. "$(dirname "$0")/../test/survey_helpers.sh"

folder=$(mktemp -d)
trap 'rm -r "$folder"' EXIT
cd "$folder"

write_sum 'handler caught' skip
expect_total '3028042 unnoticed, 11 recovered, 3024998 wrong, 1 fatal, 6005 crashed, 18003 hung' sum.asm
write_sum 'handler caught' 'add r9, 1
        retry'
expect_total '3034047 unnoticed, 0 recovered, 0 wrong, 1 fatal, 0 crashed, 3049017 hung' sum.asm
