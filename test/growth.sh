#!/bin/bash
# A step should cost about the same however many pages, readers or nodes there are, so that a run's
# time follows its steps. Assistants are left out, since a message holds a record for each.
set -eu

# These studios miss the cache more, which makes their steps up to about four times as slow. Much
# larger ones would come near this factor for that reason alone.
allowed_factor=10
TIMEFORMAT=%3U

# Prints the nanoseconds of processor time that each step of a run takes.
step_cost() {
  { time timeout 60 "$PROGRAM" --quiet "$@" > summary; } 2> seconds \
    || { echo "$*: it failed or timed out" >&2; return 1; }
  milliseconds=$((10#$(tr -cd 0-9 < seconds)))
  steps=$(sed -n 's/.*Steps: \([0-9]*\)\.$/\1/p' summary)
  echo $((milliseconds * 1000000 / steps))
}

usual=$(step_cost --pages 5000)
lone='--pages 1 --assistants 1 --readers 0'
status=0
for options in \
  '--pages 50000' \
  '--pages 1 --readers 6000' \
  '--pages 1 --readers 6000 --crashes 100 --loss 30' \
  "$lone --nodes 30001" \
  "$lone --nodes 30001 --dead-nodes 15000 --crashes 100 --loss 30"
do
  cost=$(step_cost $options) || { status=1; continue; }
  echo "$options: $cost ns a step, against $usual in the usual studio"
  [ "$cost" -le $((allowed_factor * usual)) ] || status=1
done

exit $status
