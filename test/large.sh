#!/bin/sh
# Runs the built program through five versions of a day of work at twelve sites. Three have losses
# and crashes, and the other two have a slow link and a limit on their time.
set -e

reads=207360

# Leaves the timeline in `out`, and expects that no label was false and that every read ended once.
run_with_trouble() {
  "$PROGRAM" "$1" --loss 20 --crashes 500 > out
  grep -q '^audit: 0 of .* labels false$' out
  test "$(grep -c '  reads sample' out)" = $reads
  test "$(grep -c -e '  MET wish' -e '  FAILED after' out)" = $reads
}

# Expects the plain day with one more line to take seconds, and every read to get a true label.
run_quickly_with() {
  { cat day; echo "$1"; } > slowed
  timeout 25 "$PROGRAM" slowed --quiet > out
  grep -q '^audit: 0 of 207,360 labels false$' out
}

sites=$(seq 0 11)
{
  for i in $sites; do echo "writer site$i"; done
  for i in $sites; do
    echo "link site$i site$(((i + 1) % 12)) $((10 + 15 * i))ms"
    echo "link site$i site$(((i + 5) % 12)) $((40 + 20 * i))ms"
    echo "clock site$i ahead $((20 * i))ms"
    echo "reader reader$i at site$i wants under 15s within 500ms, under 1m within 2s"
    echo "every 10s from ${i}s to 24h edit site$i sample$((i % 4)) measured at site $i"
    echo "every 5s from 5s to 24h read reader$i sample$((i % 3))"
  done
  echo "set skew 220ms"
  echo "set duplicates 5%"
} > day

# The plain day has each kind of ending.
run_with_trouble day
grep -q 'MET wish 1' out
grep -q 'MET wish 2' out
grep -q 'FAILED after' out

# The same day, but the readers make the edits and want steady notes first.
sed -e 's/wants under/wants steady under/' \
  -e 's/edit site\([0-9]*\)/write reader\1 site\1/' day > steady
run_with_trouble steady
grep -q 'MET wish 1, steady' out
grep -q 'MET wish 2.*, behind)' out
test "$(grep -c 'MET wish 1.*, behind)' out)" = 0

# The plain day again, but half of the writers retire at noon and are switched off an hour later.
{
  cat day
  for i in $(seq 6 11); do
    echo "at 12h retire site$i"
    echo "at 13h crash site$i for 12h"
  done
} > retiring
run_with_trouble retiring
test "$(grep -c 'has retired, so' out)" = 25920
grep -q '^1439:.*MET wish 1' out

# One very slow link has hours of news on its way at once.
run_quickly_with "at 1h slow site0 site1 by 3h for 20h"

# A link gets steadily slower, and 86,400 slowdowns overlap by the end.
run_quickly_with "every 1s from 0s to 24h slow site0 site1 by 1ms for 24h"

# The built-in scenario needs no file.
"$PROGRAM" --quiet | grep -q '^audit: 0 of 9 labels false$'
