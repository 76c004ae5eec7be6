#!/bin/sh
# Runs the built program, $PROGRAM, in an empty folder.
set -eu
. "$(dirname "$0")/helpers.sh"

# The usual run has both kinds of justification, and repeats exactly.
run
mv output first
run
cmp first output
expect_text 'The last two match'
expect_text 'so this view is borrowed'
expect_text 'crashes'
expect_text 'The chapter is finished. Every view passed the audit.'
expect_text 'Updates: 30.'

# Every view is printed, and has one justification.
views=$(grep -c 'gets the view' output)
[ "$(grep -c 'desks stood this way' output)" = "$views" ]
expect_text "Views: $views."

# A long chapter, and a crowded studio, with every kind of fault.
run --quiet --pages 20000 --dead-nodes 2
expect_text 'Updates: 100000.'
run --quiet --pages 400 --assistants 100 --readers 50 --nodes 21 --dead-nodes 10
expect_text 'Updates: 2000.'

# Many readers, or many nodes, take seconds.
run --quiet --readers 20000
expect_text 'Updates: 30.'
run --quiet --nodes 20001
expect_text 'Updates: 30.'

# A long script, in which the first assistant inks 50,000 pages, and the simulator does the rest.
awk 'BEGIN {
  for (page = 0; page < 50000; page++) print "Aki asks\nAki finishes\nAki inks\nAki finishes\nshow"
  print "play"
}' > day.txt
run --quiet --pages 50000 --assistants 1 --script day.txt
expect_text 'Updates: 250000.'

# A script for very many nodes takes seconds too.
printf 'Aki asks\nAki finishes\nAki inks\nAki finishes\nshow\n' > wide.txt
run --nodes 200001 --script wide.txt
expect_text 'Node 100001 holds (1 0 0).'
expect_text 'Node 100002 holds (0 0 0).'
expect_text 'A majority holds (1 0 0).'

# Each of 50,000 updates is given up and repeated, and the simulator gets all the stale requests.
awk 'BEGIN {
  start = "Aki asks\nAki finishes on 2 3\nAki inks\n"
  lines = start "Aki sends to 1\nAki gives up\n" start "Aki finishes"
  for (page = 0; page < 50000; page++) print lines
  print "play"
}' > slow.txt
run --quiet --pages 50000 --assistants 1 --nodes 3 --script slow.txt
expect_text 'The chapter is finished.'
expect_text 'Updates: 250000.'
