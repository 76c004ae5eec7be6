# One Glance at Every Desk

A simulated manga studio, in which anyone can get a true instantaneous view of every assistant's
progress. Each assistant owns one record, which is stored on a majority of the nodes. The simulator
interleaves edits with crashes and with late, lost and repeated messages, and prints each view with
its justification.

## Running it

    stet build                                  # writes tmp/main
    tmp/main                                    # 6 pages, 3 assistants, 2 readers and 5 nodes
    tmp/main --seed 7 --loss 30 --crashes 80    # a rough day
    tmp/main --dead-nodes 2 --quiet             # two nodes fail for good, and the work goes on
    tmp/main --dead-nodes 3 --quiet             # no majority is left, so the work stops
    tmp/main --script day.txt                   # a schedule of your own
    tmp/main --help

The number in the margin is the step, which counts everything that happens. Each collect is shown as
the update that it found for each assistant. These two views are from the first run above:

        82  Ben gets the view asked for at step 2
              Aki at update 0: penciled 1-2
              Ben at update 0: penciled 3-4
              Chie at update 0: penciled 5-6
              Collected (0 0 0) (0 0 0).
              The last two match, so the desks stood this way at step 56.

       368  Reader 1 gets the view asked for at step 1
              Aki at update 1: penciled 2; inked 1
              Ben at update 1: penciled 4; inked 3
              Chie at update 1: penciled 6; inked 5
              Collected (0 0 0) (2 1 1).
              Aki went from update 0 to 2, so this view is borrowed from update 2.
              Aki took it in steps 151-212, within this request. The desks stood this way at step 193.

It exits with 0 when every desk has seen the chapter finished or a script is over, 1 if a view
breaks a rule, 2 for a wrong option or script, 3 if the work stops for lack of a majority, 101 if
the output can't be written, and 102 if the system refuses it memory.

Time and memory grow roughly in proportion to the pages, the readers and the nodes, and as the
square of the assistants: 1,000 of those take about 300 MB. A studio's size is
(assistants + readers) × nodes × (assistants + 10), and one above 20,000,000 is refused, with exit
code 2. One at that limit can take 2 GB or more, even for a single page. The pages and a script's
length have no such limit, and still take memory, so enough of either can use up the machine's.

## Writing the schedule yourself

With `--script FILE`, nothing happens unless a line says so. Try this one with `--nodes 3`:

    # An update reaches one node, and its writer crashes.
    Aki asks
    Aki finishes
    Aki inks
    Aki sends to 1
    Aki crashes
    show
    Reader 1 asks
    Reader 1 finishes on 2 3   # misses it
    Reader 2 asks
    Reader 2 finishes on 1 2   # finds it
    play

A script has one sentence a line. A line ends at LF, at CR LF or at CR alone, and one file may mix
them. Blank lines, extra spaces and anything from `#` to the end of its line are ignored. Desks are
named as they're printed, such as `Aki`, `Reader 1` and `Assistant 9`.

| Sentence | What happens |
|-|-|
| `Aki asks` | A desk that's up and isn't waiting requests a view. |
| `Aki inks`, `hands on`, `receives`, `strikes off` or `tones` | An assistant starts that update. They need a view that allows it, with no request, update or crash of their own since. |
| `Aki crashes`, `Aki restarts`, `Node 2 crashes`, `Node 2 restarts` | What's up crashes, or what's down restarts. |
| `Aki reaches 1 3` | The request that the waiting desk has as the line begins goes to each node in turn, and each reply comes straight back. A node has to be up, and gets a request only once. An update that's resumed after a crash is a new request. |
| `Aki sends to 1 3` | The same, but the replies are held back. |
| `Aki hears from 1 3` | The oldest held reply from each node arrives, however stale, and whoever has crashed since. |
| `Aki finishes on 2 3` | The waiting desk keeps reaching the first of these that's up and hasn't had its current request, until it has its view or finishes its update. If there's none, it stays waiting. `Aki finishes` lists every node. |
| `Aki gives up` | The waiting desk stops waiting for its view or its update, and sends nothing. It has no view, and is free to ask again. |
| `show` | Prints the updates that each node holds, the newest that a majority holds or has passed, and each desk that's down or waiting. `--quiet` hides it. |
| `play` | As the last sentence, hands everything to the simulator, which restarts whatever is down, and finishes the chapter under the seed and the fault options. |

Asking, starting an update, giving up, a crash, a restart, and the arrival of a request or a reply
each take one step. Messages are counted when they're sent. Those that never arrive are kept for
`play`, so a script's memory grows with its length.

What's given up isn't counted in the summary, and a restart doesn't resume it. Its held replies can
still be heard, but count for nothing. The simulator itself never gives up. Nothing is called back,
so a given-up update may still turn up in anyone's view. While its assistant's own view lacks it,
the only update that they can start is the same one again, since another could lose a page.

A line that isn't understood, or names a desk or a node that the studio lacks, is refused before
anything is printed. So are a file that can't be read, and `--dead-nodes` above 0. A line that can't
happen when its turn comes stops the run there, with no summary, and none of that line happens.

## How it works

This is the atomic snapshot of Afek and others, over the majority registers of Attiya, Bar-Noy and
Dolev.

- **A node** keeps the newest record that it has been sent for each assistant (src/node.stet).
- **A collect** takes the newest records from a majority, and writes them back to a majority before
  the next collect starts (src/desk.stet).
- **A view** comes from two collects in a row that match, or else is borrowed (src/scan.stet).
- **An update** is a view, and then a write of the new record, with that view, to a majority. The
  record also says whether the update before it finished. After a crash, an assistant finishes an
  interrupted write before anything else (src/desk.stet).

When a collect doesn't match the one before, an assistant lends the view in the update that it found
if:

- that update is three or more past the first collect, or
- it's two past, and the assistant finished the update before it. One that was given up counts as
  finished only if it was repeated and then finished.

The first assistant who can lend does so, and if none can, the desk collects again. When the view
was asked for plays no part, so the desks need no clock. Steps only explain a view afterwards.

src/studio.stet joins these by a network, and src/session.stet reports, counts and audits each step.
src/director.stet chooses the steps from a script, which src/script.stet reads, and after `play`
src/simulator.stet chooses them from the seed. A run with no script is just `play`.

## What's proved

These hold for any number of pages, nodes, assistants and readers, in any order of events, with any
crashes, any giving up and any lost or repeated messages, and so under any script. They're stated in
src/guarantees.stet, unless another file is named. They assume that a crash spares the disk. That's
also where a desk keeps an update that it gave up, so that its next one can't contradict it.

The proofs cover what goes into each view, its reason and `show`. Putting those into words is only
tested.

**Views**

- Every view is how the desks stood at one instant during its request. An update counts from when a
  majority of the nodes hold it or a later one, even if it was given up.
- Every view has exactly the updates that `show` works out as the majority's at that instant.
- Of any two views, one is at least as new for every assistant.
- A view includes every update that finished before it was requested.
- A view, borrowed or not, was taken entirely during the request that it answers.
- No view that the command prints loses a page. Each of the chapter's pages is on somebody's list,
  and no other page is (src/main.stet).

**Borrowing**

- At the end of a collect, the desk takes its own view just when the collect matches the one before.
  Otherwise it borrows from the first assistant who can lend, and with none it has no view yet. That
  choice depends on the update numbers, and on what each record says of the update before it, and
  on no step (src/scan.stet).

Two things are only tested. One is that a record is always right about whether the update before it
finished. The other is that nothing else that a desk does depends on a step: drawn schedules are run
again with a clock that jumps at random, and every desk has to do the same (src/studio.tests).

**The reason that comes with a view**

- If the view isn't borrowed, the last two collects match, and are the view.
- If it's borrowed, the last collect found the lender at least two updates past the first collect,
  and the view is the one stored in the update that it found.
- The desk that's named as having taken the view really took it, in the steps that are given.

**Waiting**

- A desk's wait has these limits, however busy the assistants are. An answer is a node's first reply
  to a collect, a write-back or an update, and a majority is the fewest nodes that make one.

  | At most | Until anyone gives up an update | From then on |
  |-|-|-|
  | Collects for one view | assistants + 2 | 2 × assistants + 2 |
  | Answers needed | (2 × assistants + 3) × majority | (4 × assistants + 3) × majority |

- Only a desk's own crash or giving up can undo its progress, or end its wait with no result
  (src/studio.stet).
- While a majority of the nodes are up, a waiting desk can always get one more answer. Some node
  that's up has yet to answer, a resend asks it, and its reply counts (src/studio.stet).

So neither busy assistants nor a dead minority can hold a desk up forever, if it stays up, keeps
resending, and its messages sometimes get through. That the simulator sees to those is only tested.
A script needn't, and may leave a desk waiting.

**Giving up**

- A request that's given up never gets a view, however late its replies come.
- Giving up changes no node, no other desk and no message. It leaves a waiting desk up, with no view
  and nothing to wait for, and does nothing to one that isn't waiting (src/studio.stet).

That a restart doesn't resume a given-up update, and that it can be repeated, are only tested.

**Scripts**

- A line that's refused when its turn comes takes no step (src/director.stet). Which lines are
  refused, and which steps the others take, are only tested.

**Size**

- The command never builds a studio that's above the limit (src/main.stet). The refusal itself, and
  that a studio at the limit is allowed, are only tested.

**The audit and the exit code**

- A step changes one node or desk at most (src/studio.stet). The audit, which is described below, is
  told which one, and what happened, at every step (src/director.stet).
- The summary is printed only if the audit has passed every step. If it fails one, the command
  reports an error and exits with 1 (src/main.stet).

## What's only checked or tested

- An audit that watches the nodes checks every view of every run (src/audit.stet). It checks again
  that the view is instantaneous, ordered, up to date and fairly borrowed, and that it loses no
  page. That the audit would catch a bad view is only tested, on views that are made up.
- That a run ends, with the chapter finished while a majority of the nodes survive, is only tested.
  So is the absence of panics: the proofs say nothing of a step that panics.
- The printed text is only tested. One test reads whole runs back, and checks each view's pages and
  reason from the text alone, and that its desk stopped collecting just when the rules say
  (src/transcript.tests).
- Reading a script, the text of `show`, and the handover at `play` are only tested. One test draws
  scripts at random, with and without giving up, compares their printed views with `show`, and plays
  each to the end (src/director.tests).
- The options, the rates of the faults, that dead nodes stay down, who tones which batch, the
  summary's counts and exit codes 0, 2 and 3 are only tested.
- That a step takes about as long however many pages, readers or nodes there are is only tested
  (test/growth.sh).
