# One Glance at Every Desk

This program simulates a manga studio, to show how anyone can see all of its assistants' progress as
it stood at one instant, while they keep working and while machines crash. It prints each such
*view*, with the reason why it can be trusted.

## The studio

A chapter's pages start out penciled, and are split in order into one batch for each assistant. Each
assistant inks their own batch, and the next assistant tones it. The first tones the last one's, and
a lone assistant does both jobs. So every page takes five *chores*:

1. The inker **inks** it.
2. The inker **hands it on**, but keeps it on their list for now.
3. The toner **receives** it, which puts it on their list too.
4. The inker sees that it was received, and **strikes it off**.
5. The toner **tones** it, which needn't wait for the striking off.

At any one instant, every page is on somebody's list. But suppose that you read Ben's list just
before Ben receives a page from Aki, and Aki's just after Aki strikes it off. The page is then on
neither, so your mixed-up view has lost it. This program's views never do that.

Each assistant keeps their list in one *record*, and each chore is a numbered *update* to it. The
records are copied to several storage machines, called *nodes*, and an update counts once a majority
of the nodes hold it or a later one. A *desk* is the machine of an assistant, or of a *reader*, who
only looks. Readers ask for views, and so does an assistant before each chore.

To get a view, a desk reads all the records from a majority of the nodes, which is called a
*collect*. If two collects in a row match, they are the view. Busy assistants could keep that from
ever happening, so each update also carries the view that its assistant got just before it. A desk
that finds an assistant far enough ahead *borrows* that view.

## Running it

Build the program, and run it with no options:

    stet build
    tmp/main

That takes 6 pages through a studio of 3 assistants, 2 readers and 5 nodes, with a few crashes, and
with some messages late, lost or repeated. It prints every desk's views, and each update, crash and
restart. The number in the margin is the *step*, which counts everything that happens. Each collect
is shown as the number of the update that it found for each assistant. Here are the start, a
borrowed view and the end:

    6 pages, 3 assistants, 2 readers, 5 nodes, seed 1
        82  Ben gets the view asked for at step 2
              Aki at update 0: penciled 1-2
              Ben at update 0: penciled 3-4
              Chie at update 0: penciled 5-6
              Collected (0 0 0) (0 0 0).
              The last two match, so the desks stood this way at step 56.
        93  Ben starts update 1: penciled 4; inked 3
    ...
       368  Reader 1 gets the view asked for at step 1
              Aki at update 1: penciled 2; inked 1
              Ben at update 1: penciled 4; inked 3
              Chie at update 1: penciled 6; inked 5
              Collected (0 0 0) (2 1 1).
              Aki went from update 0 to 2, so this view is borrowed from update 2.
              Aki took it in steps 151-212, within this request. The desks stood this way at step 193.
    ...
    The chapter is finished. Every view passed the audit.
    Views: 55. Borrowed: 12. Most collects for one view: 4.
    Updates: 30. Crashes: 8. Messages: 2625. Steps: 2873.

The *audit* is a part of the program that watches the nodes, and checks each view against what
really happened. The same options and script always give the same run. Here are some more to try:

    tmp/main --seed 7 --loss 30 --crashes 80    # a rough day
    tmp/main --dead-nodes 2 --quiet             # two nodes fail for good, and the work goes on
    tmp/main --dead-nodes 3 --quiet             # no majority is left, so the work stops
    tmp/main --help                             # all the options

The program exits with 0 when every desk has seen the chapter finished or a script is over, 1 if a
view breaks a rule, 2 for a wrong option or script, 3 if the work stops for lack of a majority, 101
if the output can't be written, and 102 if the system refuses it memory.

Time and memory grow roughly in proportion to the pages, the readers and the nodes, and as the
square of the assistants: 1,000 of those take about 300 MB. A studio's size is
(assistants + readers) × nodes × (assistants + 10), and one above 20,000,000 is refused, with exit
code 2. One at that limit can take 2 GB or more, even for a single page. The pages and a script's
length have no such limit, and still take memory, so enough of either can use up the machine's.

## Writing the schedule yourself

With `--script FILE`, nothing happens unless a line of the file says so. In this script, an update
reaches one node and its writer crashes. One reader then misses the update, and another finds it:

    cat > tmp/day.txt <<END
    Aki asks
    Aki finishes
    Aki inks
    Aki sends to 1
    Aki crashes
    show
    Reader 1 asks
    Reader 1 finishes on 2 3   # misses it
    Reader 2 asks
    Reader 2 finishes on 1 2   # finds it
    END
    tmp/main --pages 2 --assistants 2 --nodes 3 --script tmp/day.txt

That prints:

    2 pages, 2 assistants, 2 readers, 3 nodes, seed 1
        13  Aki gets the view asked for at step 1
              Aki at update 0: penciled 1
              Ben at update 0: penciled 2
              Collected (0 0) (0 0).
              The last two match, so the desks stood this way at step 9.
        14  Aki starts update 1: inked 1
        16  Aki's desk crashes
        16  The studio now
              Node 1 holds (1 0).
              Node 2 holds (0 0).
              Node 3 holds (0 0).
              A majority holds (0 0).
              Aki is down, with update 1 unfinished.
        29  Reader 1 gets the view asked for at step 17
              Aki at update 0: penciled 1
              Ben at update 0: penciled 2
              Collected (0 0) (0 0).
              The last two match, so the desks stood this way at step 25.
        42  Reader 2 gets the view asked for at step 30
              Aki at update 1: inked 1
              Ben at update 0: penciled 2
              Collected (1 0) (1 0).
              The last two match, so the desks stood this way at step 38.
    The script is over. Every view passed the audit.
    Views: 3. Borrowed: 0. Most collects for one view: 2.
    Updates: 0. Crashes: 1. Messages: 49. Steps: 42.

Both readers' views are true, since the update didn't count until Reader 2's desk had copied it to a
second node. Add `play` as a last line, and the simulator goes on to finish the chapter.

A script has one sentence a line. A line ends at LF, at CR LF or at CR alone, and one file may mix
them. Blank lines, extra spaces and anything from `#` to the end of its line are ignored. Desks are
named as they're printed, such as `Aki`, `Reader 1` and `Assistant 9`.

| Sentence | What happens |
|-|-|
| `Aki asks` | A desk that's up and isn't waiting requests a view. |
| `Aki inks`, `hands on`, `receives`, `strikes off` or `tones` | An assistant starts that update. They need a view that allows it, with no request, update or crash of their own since. |
| `Aki crashes`, `Aki restarts`, `Node 2 crashes`, `Node 2 restarts` | What's up crashes, or what's down restarts. |
| `Aki reaches 1 3` | The request that the waiting desk has as the line begins goes to each node in turn, and each reply comes straight back. A node has to be up, and gets a request only once. An update that's resumed after a crash is a new request. |
| `Aki sends to 1 3` | The same, but the replies are held back. |
| `Aki hears from 1 3` | The oldest held reply from each node arrives, however stale, and whoever has crashed since. |
| `Aki finishes on 2 3` | The waiting desk keeps reaching the first of these that's up and hasn't had its current request, until it has its view or finishes its update. If there's none, it stays waiting. `Aki finishes` lists every node. |
| `Aki gives up` | The waiting desk stops waiting for its view or its update, and sends nothing. It has no view, and is free to ask again. |
| `show` | Prints the updates that each node holds, the newest that a majority holds or has passed, and each desk that's down or waiting. `--quiet` hides it. |
| `play` | As the last sentence, hands everything to the simulator, which restarts whatever is down, and finishes the chapter under the seed and the fault options. |

Asking, starting an update, giving up, a crash, a restart, and the arrival of a request or a reply
each take one step. Messages are counted when they're sent. Those that never arrive are kept for
`play`, so a script's memory grows with its length.

What's given up isn't counted in the summary, and a restart doesn't resume it. Its held replies can
still be heard, but count for nothing. The simulator itself never gives up. Nothing is called back,
so a given-up update may still turn up in anyone's view. While its assistant's own view lacks it,
the only update that they can start is the same one again, since another could lose a page.

A line that isn't understood, or names a desk or a node that the studio lacks, is refused before
anything is printed. So are a file that can't be read, and `--dead-nodes` above 0. A line that can't
happen when its turn comes stops the run there, with no summary, and none of that line happens.

## How it works

This is the atomic snapshot of Afek and others, over the majority registers of Attiya, Bar-Noy and
Dolev.

- **A node** keeps the newest record that it has been sent for each assistant (src/node.stet).
- **A collect** takes the newest records from a majority. Before the next one starts, a *write-back*
  copies them to a majority (src/desk.stet).
- **A view** comes from two collects in a row that match, or else is borrowed (src/scan.stet).
- **An update** is a view, and then a write of the new record, with that view, to a majority. The
  record also says whether the update before it finished. After a crash, an assistant finishes an
  interrupted write before anything else (src/desk.stet).

When a collect doesn't match the one before, an assistant lends the view in the update that it found
if:

- that update is three or more past the first collect, or
- it's two past, and the assistant finished the update before it. One that was given up counts as
  finished only if it was repeated and then finished.

The first assistant who can lend does so, and if none can, the desk collects again. When the view
was asked for plays no part, so the desks need no clock. Steps only explain a view afterwards.

src/studio.stet joins these by a network, and src/session.stet reports, counts and audits each step.
src/director.stet chooses the steps from a script, which src/script.stet reads, and after `play`
src/simulator.stet chooses them from the seed. A run with no script is just `play`.

## What's proved

These hold for any number of pages, nodes, assistants and readers, in any order of events, with any
crashes, any giving up and any lost or repeated messages, and so under any script. They're stated in
src/guarantees.stet, unless another file is named. They assume that a crash spares the disk. That's
also where a desk keeps an update that it gave up, so that its next one can't contradict it.

**Views**

- Every view is how the desks stood at one instant during its request. It has exactly the updates
  that `show` works out as the majority's at that instant, even if one of them was given up.
- Of any two views, one is at least as new for every assistant.
- A view includes every update that finished before it was requested.
- A view, borrowed or not, was taken entirely during the request that it answers.
- No view that the command prints loses a page. Each of the chapter's pages is on somebody's list,
  and no other page is (src/main.stet).

**Borrowing**

- At the end of a collect, the desk takes its own view just when the collect matches the one before.
  Otherwise it borrows from the first assistant who can lend, and with none it has no view yet. That
  choice depends on the update numbers, and on what each record says of the update before it, and
  on no step (src/scan.stet).

**The reason that comes with a view**

- If the view isn't borrowed, the last two collects match, and are the view.
- If it's borrowed, the last collect found the lender at least two updates past the first collect,
  and the view is the one stored in the update that it found.
- The desk that's named as having taken the view really took it, in the steps that are given.

**Waiting**

- A desk's wait has these limits, however busy the assistants are. An answer is a node's first reply
  to a collect, a write-back or an update, and a majority is the fewest nodes that make one.

  | At most | Until anyone gives up an update | From then on |
  |-|-|-|
  | Collects for one view | assistants + 2 | 2 × assistants + 2 |
  | Answers needed | (2 × assistants + 3) × majority | (4 × assistants + 3) × majority |

- Only a desk's own crash or giving up can undo its progress, or end its wait with no result
  (src/step_rules.stet).
- While a majority of the nodes are up, a waiting desk can always get one more answer. Some node
  that's up has yet to answer, a resend asks it, and its reply counts (src/step_rules.stet).

So neither busy assistants nor a dead minority can hold a desk up forever, if it stays up, keeps
resending, and its messages sometimes get through. A script needn't see to those, and may leave a
desk waiting.

**Giving up**

- A request that's given up never gets a view, however late its replies come.
- Giving up changes no node, no other desk and no message. It leaves a waiting desk up, with no view
  and nothing to wait for, and does nothing to one that isn't waiting (src/step_rules.stet).

**The command**

- A script's line that's refused when its turn comes takes no step (src/director.stet).
- The command never builds a studio that's above the limit on size (src/main.stet).
- A step changes one node or desk at most (src/step_rules.stet). The audit is told which one, and
  what happened, at every step (src/director.stet).
- The summary is printed only if the audit has passed every step. If it fails one, the command
  reports an error and exits with 1 (src/main.stet).

## What's only tested

The tests of the whole command are in src/command/, which has a file for each subject. The others
are beside the modules that they test, and the scripts in test/ run the built program.

- **The printed text.** The proofs cover what goes into each view, its reason and `show`, but not
  how those are put into words. Tests read whole runs back, and check each view's pages and reason
  from the text alone, and that its desk stopped collecting just when the rules say
  (src/transcript.tests).
- **The audit.** On every run, it checks again that each view is instantaneous, ordered, up to date
  and fairly borrowed, and that it loses no page. Tests show it views that are made up, to see that
  it would catch a bad one (src/audit.tests).
- **Borrowing.** Tests check that a record is right about whether the update before it finished.
  They also check that nothing else that a desk does depends on a step, by running drawn schedules
  again with a clock that jumps at random (src/studio.tests).
- **Giving up.** Tests check that a restart doesn't resume a given-up update, that it can be
  repeated, and that no other can start while its assistant's view lacks it.
- **The simulator.** Tests check that it restarts desks, resends their requests and lets messages
  through, so that a run ends, with the chapter finished while a majority of the nodes survive. They
  also check the rates of the faults, that dead nodes stay down, and who tones which batch.
- **Scripts.** Tests check how a script is read, which lines are refused, which steps the others
  take, and the handover at `play`. One draws scripts at random, with and without giving up,
  compares their printed views with `show`, and plays each to the end (src/director.tests).
- **Options and results.** Tests check the options, that a studio is allowed at the limit on size
  and refused above it, the summary's counts, and exit codes 0, 2 and 3.
- **Panics.** The proofs say nothing of a step that panics, so only the tests show that none does.
- **Speed.** A script checks that a step takes about as long however many pages, readers or nodes
  there are (test/growth.sh).
