#!/bin/sh
# Runs studios that are as large as the limit allows through the built program, $PROGRAM.
set -eu
. "$(dirname "$0")/helpers.sh"

# The most assistants that the usual readers and nodes allow finish a chapter.
run --quiet --assistants 1994
expect_text 'Updates: 30.'

# A chapter takes over a minute with the most readers or the most nodes, so these only give a view.
printf 'Aki asks\nAki finishes\n' > view.txt
run --quiet --assistants 1 --readers 1818180 --nodes 1 --script view.txt
expect_text 'Views: 1.'
run --quiet --assistants 1 --readers 0 --nodes 1818181 --script view.txt
expect_text 'Views: 1.'
