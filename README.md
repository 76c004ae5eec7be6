# One Glance at Every Desk

A simulated manga studio, in which anyone can get a true instantaneous view of every assistant's
progress. Each assistant owns one record, which is stored on a majority of the nodes. The simulator
interleaves edits with crashes and with late, lost and repeated messages, and prints each view with
its justification.

## Running it

    stet build                                  # writes tmp/main
    tmp/main                                    # 6 pages, 3 assistants, 2 readers and 5 nodes
    tmp/main --seed 7 --loss 30 --crashes 80    # a rough day
    tmp/main --dead-nodes 2 --quiet             # two nodes fail for good, and the work goes on
    tmp/main --dead-nodes 3 --quiet             # no majority is left, so the work stops
    tmp/main --help

The number in the margin is the step, which counts everything that happens. Each collect is shown as
the update that it found for each assistant. These two views are from the first run above:

        82  Ben gets the view asked for at step 2
              Aki at update 0: penciled 1-2
              Ben at update 0: penciled 3-4
              Chie at update 0: penciled 5-6
              Collected (0 0 0) (0 0 0).
              The last two match, so the desks stood this way at step 56.

       368  Reader 1 gets the view asked for at step 1
              Aki at update 1: penciled 2; inked 1
              Ben at update 1: penciled 4; inked 3
              Chie at update 1: penciled 6; inked 5
              Collected (0 0 0) (2 1 1).
              Aki went from update 0 to 2, so this view is borrowed from update 2.
              Aki took it in steps 151-212, within this request. The desks stood this way at step 193.

It exits with 0 when the chapter is finished, 1 if a view breaks a rule, 2 for a wrong option, 3 if
the work stops for lack of a majority, and 102 if the studio doesn't fit in memory.

## How it works

This is the atomic snapshot of Afek and others, over the majority registers of Attiya, Bar-Noy and
Dolev.

- **A node** keeps the newest record that it has been sent for each assistant (src/node.stet).
- **A collect** takes the newest records from a majority, and writes them back to a majority before
  the next collect starts (src/desk.stet).
- **A view** comes from two collects in a row that match. If an assistant is found two updates past
  the first collect, the view that's stored in that update is borrowed instead (src/scan.stet).
- **An update** is a view, and then a write of the new record, with that view, to a majority. After
  a crash, an assistant finishes an interrupted write before anything else (src/desk.stet).

src/studio.stet joins these by a network, and src/simulator.stet chooses what happens at each step.

## What's proved

These hold for any number of nodes, assistants and readers, in any order of events, with any crashes
and any lost or repeated messages. A crash is assumed to spare the disk. They're stated in
src/guarantees.stet.

- Every view is how the desks stood at one instant during its request. An update counts from when a
  majority of the nodes hold it, or a later one.
- Of any two views, one is at least as new for every assistant.
- A view includes every update that finished before it was requested.
- A view, borrowed or not, was taken entirely during the request that it answers.
- A view that's returned took at most two collects more than there are assistants.

## What's only checked or tested

- That no view loses a page is checked on every view of every run, by an audit that watches the
  nodes (src/audit.stet). It also checks the first four rules above again.
- That every request is answered and the chapter gets finished, while a majority of the nodes
  survive, is only tested. So is the absence of panics.
- The chores, the simulator's choice of faults, the options and the printed text are only tested.
