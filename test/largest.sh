#!/bin/sh
# Runs studios that are as large as the limit allows through the built program, $PROGRAM.
set -eu

expect_run() {
  wanted=$1
  shift
  timeout 60 "$PROGRAM" --quiet "$@" > summary || { echo "$*: it failed or timed out"; exit 1; }
  grep -qF -- "$wanted" summary || { echo "$*: expected '$wanted' in $(cat summary)"; exit 1; }
}

# The most assistants that the usual readers and nodes allow finish a chapter.
expect_run 'Updates: 30.' --assistants 1994

# A chapter takes over a minute with the most readers or the most nodes, so these only give a view.
printf 'Aki asks\nAki finishes\n' > view.txt
expect_run 'Views: 1.' --assistants 1 --readers 1818180 --nodes 1 --script view.txt
expect_run 'Views: 1.' --assistants 1 --readers 0 --nodes 1818181 --script view.txt
