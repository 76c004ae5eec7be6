#!/bin/sh
# Runs the built program, $PROGRAM, in an empty folder.
set -eu

expect_text() {
  grep -qF -- "$2" "$1" || { echo "expected '$2' in $1, but got: $(tail "$1")"; exit 1; }
}

# The usual run has both kinds of justification, and repeats exactly.
"$PROGRAM" > first
"$PROGRAM" > second
cmp first second
expect_text first 'The last two match'
expect_text first 'so this view is borrowed'
expect_text first 'crashes'
expect_text first 'The chapter is finished. Every view passed the audit.'
expect_text first 'Updates: 30.'

# Every view is printed, and has one justification.
views=$(grep -c 'gets the view' first)
[ "$(grep -c 'desks stood this way' first)" = "$views" ]
expect_text first "Views: $views."

# A long chapter, and a crowded studio, with every kind of fault.
"$PROGRAM" --quiet --pages 20000 --dead-nodes 2 > long
expect_text long 'Updates: 100000.'
"$PROGRAM" --quiet --pages 400 --assistants 100 --readers 50 --nodes 21 --dead-nodes 10 > crowded
expect_text crowded 'Updates: 2000.'

# Many readers, or many nodes, take seconds.
timeout 60 "$PROGRAM" --quiet --readers 20000 > readers || echo 'It failed or timed out.' > readers
expect_text readers 'Updates: 30.'
timeout 60 "$PROGRAM" --quiet --nodes 20001 > nodes || echo 'It failed or timed out.' > nodes
expect_text nodes 'Updates: 30.'

# A long script, in which the first assistant inks 50,000 pages, and the simulator does the rest.
awk 'BEGIN {
  for (page = 0; page < 50000; page++) print "Aki asks\nAki finishes\nAki inks\nAki finishes\nshow"
  print "play"
}' > day.txt
timeout 60 "$PROGRAM" --quiet --pages 50000 --assistants 1 --script day.txt > day \
  || echo 'It failed or timed out.' > day
expect_text day 'Updates: 250000.'

# A script for very many nodes takes seconds too.
printf 'Aki asks\nAki finishes\nAki inks\nAki finishes\nshow\n' > wide.txt
timeout 60 "$PROGRAM" --nodes 200001 --script wide.txt > wide \
  || echo 'It failed or timed out.' > wide
expect_text wide 'Node 100001 holds (1 0 0).'
expect_text wide 'Node 100002 holds (0 0 0).'
expect_text wide 'A majority holds (1 0 0).'

# Each of 50,000 updates is given up and repeated, and the simulator gets all the stale requests.
awk 'BEGIN {
  start = "Aki asks\nAki finishes on 2 3\nAki inks\n"
  lines = start "Aki sends to 1\nAki gives up\n" start "Aki finishes"
  for (page = 0; page < 50000; page++) print lines
  print "play"
}' > slow.txt
timeout 60 "$PROGRAM" --quiet --pages 50000 --assistants 1 --nodes 3 --script slow.txt > slow \
  || echo 'It failed or timed out.' > slow
expect_text slow 'The chapter is finished.'
expect_text slow 'Updates: 250000.'
