# Reviews

## 2027-01-09, at 5530ca7 (giving up)

**No bug found.**

### What I tried
- About 47,000 random scripts that use every sentence, against a model written apart from the
  program, with up to 9 assistants and 5 nodes. The text, the counts and the refused lines all
  matched. A third ended in `play`, and each of those finished the chapter. They had about 2,000
  borrowed views and 10,000 repeated updates, but only one view that was too old to borrow, so I
  also wrote that case by hand.
- About 30,000 runs with no script, with random sizes, faults and dead nodes. From the text alone,
  the views were ordered, up to date, fairly borrowed and lost no page. The exit codes were right.
- Scripts reached by a link, a pipe or an odd name; empty, missing and half-written ones; the
  program's own output; tabs, CR LF, bad UTF-8 and near-miss names. Options at and past their
  limits, and a full or closed output.
- 200,000 pages, 2,000 assistants, 50,000 readers, 50,000 nodes, 99% loss or repeats, and 200,000
  give-ups before `play`. None took more than 13 s. Memory was as README.md says.

### For the owner to decide
1. **A desk doesn't wholly forget an update that it gave up, though the ticket says it does.** This
   is NOTES.md's first open question. With the default options, this script stops at its last line
   with exit code 2, and "Aki gave up update 2, which may still turn up":

       Aki asks
       Aki finishes
       Aki inks
       Aki finishes
       Aki asks
       Aki finishes
       Aki inks
       Aki gives up
       Aki asks
       Aki finishes
       Aki hands on

   A crash and a restart don't clear it. Here no node got update 2, and without `play` none can,
   though a real desk couldn't know that. So an assistant can never drop a chore by giving it up.
2. **Borrowing uses a clock that all the desks share.** This is NOTES.md's second open question. The
   simulator's answers are right. But once updates can be given up, real desks that copied these
   rules would be relying on their clocks to keep the spec's rule about borrowed views.
3. **A finished chapter may count fewer than five updates a page.** Try `Aki asks`, `Aki finishes`,
   `Aki inks`, `Aki gives up` and `play`, with `--pages 1 --assistants 1 --readers 0 --nodes 3`.
   Update 1 reaches the nodes only after `play`, and takes effect, but the summary says
   "Updates: 4". That follows the ticket and NOTES.md.
4. **A script whose lines end in CR alone is read as one line.** If it begins with a comment, as in
   `# day\rAki asks\r`, nothing happens, and the run ends with "Steps: 0" and exit code 0. Otherwise
   it's refused. No page promises those line endings, and they're rare.
