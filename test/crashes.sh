#!/bin/sh
# Runs the built program through a long history with many crashes. That takes a second or two, and
# minutes if each crash goes through every edit so far.
set -e

cat > busy <<'END'
writer lab
mirror home
link lab home 100ms
reader ana at home wants under 1m within 500ms, any
every 100ms from 0s to 24h edit lab quartz measured
every 1m from 0s to 24h crash home for 1s
every 10s from 0s to 24h crash lab for 10ms
at 24h1m read ana quartz
END

# Here home is down for every regular save. If it kept nothing, it would hear the whole day again
# after each crash.
cat > in-step <<'END'
writer lab
mirror home
link lab home 100ms
reader ana at home wants under 1m within 500ms, any
every 100ms from 0s to 24h edit lab quartz measured
every 30s from 0s to 24h crash home for 15s
at 24h1m read ana quartz
END

for day in busy in-step; do
  timeout 60 "$PROGRAM" $day --quiet > out
  grep -q '^ana  *1\. notes under 1m old within 500ms  *1 ' out
  grep -q '^audit: 0 of 1 labels false$' out
done
