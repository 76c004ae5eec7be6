# Notes

## Open questions about the spec
None.

## Rules that must always hold
These hold under any script too, with or without `play`. But a script may leave a desk waiting,
since nothing happens unless a line says so.

1. The view that I get is how all the desks really stood at one instant during my request. It has
   exactly the updates that `show` would give as the majority's at that step.
2. Of any two views, one is at least as new as the other for every assistant.
3. My view includes every update that finished before I asked for it.
4. The reason that's printed with my view is true, and a borrowed view was taken entirely during my
   own request.
5. No view loses a page.
6. Busy assistants can't keep me waiting forever, and nor can a minority of dead nodes.
7. A request that I've given up never gets a view, however late its replies come, and giving up
   touches no node and no other desk.
8. What a desk does depends only on what it has done and been sent, never on a clock. Steps only
   explain it afterwards.
9. Every sentence of my script outside a comment is read, whichever line endings I use.

## Other rules
**Disks**

- A node saves a record to disk before it answers, and a desk saves an update, and the number of
  each round of messages, before it sends them. A node may fail for good, but it never comes back
  empty.

**Options**

- Counts of pages, desks and nodes have to fit in 32 bits.
- `--loss` and `--repeats` stop at 99, since a run would never end at 100. Only a message that
  isn't lost is repeated, and a repeat may itself be lost or repeated.
- A studio that's too large is refused after any other wrong option, but before its script is read,
  so it comes ahead of a missing file or a bad line.

**The simulator**

- It ends a run when every desk has seen the chapter finished, or when no majority of nodes is left.
  If the majority is lost just after the last update, as with `--pages 1 --dead-nodes 3 --seed 7`,
  that counts as work that has stopped, and exits with 3.
- Its crashes come just after the update that sets one off has started, so a quick update may be
  over by then. Each hits a node or a desk that's up, if any is.
- It restarts whatever crashes, except the nodes of `--dead-nodes`, which are the lowest-numbered. A
  request that a crash cuts short prints nothing, and the desk asks again after it restarts.
- The seed and the fault options do nothing until `play`. It hands the simulator the requests that
  the script never delivered, however stale, and what's down restarts after an outage of the usual
  length.

**Scripts**

- Names and numbers are written just as they're printed, so `aki`, `Assistant 1` and `Node 02` are
  refused. Tabs count as spaces, and a byte-order mark is allowed.
- A line isn't understood if a word after `Reader` or `Assistant` isn't all digits, wherever in the
  line that is. That comes ahead of any desk or node that the studio lacks.
- A `play` that isn't the last sentence is refused before anything is printed, by its own line.
- `Reader 1 inks`, and `finishes` for a desk that isn't waiting, each stop the run at their turn.
- A node may be listed twice. `reaches` and `sends to` then can't happen, `hears from` needs two
  held replies, and `finishes on` is the same as if it were listed once.
- A held reply that arrives at a desk that's down takes its step, and is gone.
- A given-up update that's repeated is printed as starting again, and the summary counts it if it
  then finishes. It keeps its number, and the view that was first stored in it. After `play`, an
  assistant repeats a given-up update that their view doesn't show.
