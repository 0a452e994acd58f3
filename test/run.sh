#!/bin/sh
# Adds a job with the built program, $PROGRAM, and lists it. This runs in an empty folder.
set -eu

echo '<svg/>' > crane.svg
"$PROGRAM" add crane crane.svg --paper 150x150 --sheets 3
test "$("$PROGRAM" list)" = 'job 1 crane 150x150: 3 of 3 to plot'
"$PROGRAM" --help | grep -q usage

# A list of plotters that crease could edit is refused.
echo '[]' > queue/plotters.json
status=0
"$PROGRAM" drain --plotters queue/plotters.json 2> refusal || status=$?
test "$status" = 2
grep -q 'access is denied' refusal
