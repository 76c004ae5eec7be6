# Reviews

## 2027-01-09, at 5530ca7 (giving up)

**No bug found.**

### What I tried
- About 47,000 random scripts that use every sentence, against a model written apart from the
  program, with up to 9 assistants and 5 nodes. The text, the counts and the refused lines all
  matched. A third ended in `play`, and each of those finished the chapter. They had about 2,000
  borrowed views and 10,000 repeated updates, but only one view that was too old to borrow, so I
  also wrote that case by hand.
- About 30,000 runs with no script, with random sizes, faults and dead nodes. From the text alone,
  the views were ordered, up to date, fairly borrowed and lost no page. The exit codes were right.
- Scripts reached by a link, a pipe or an odd name; empty, missing and half-written ones; the
  program's own output; tabs, CR LF, bad UTF-8 and near-miss names. Options at and past their
  limits, and a full or closed output.
- 200,000 pages, 2,000 assistants, 50,000 readers, 50,000 nodes, 99% loss or repeats, and 200,000
  give-ups before `play`. None took more than 13 s. Memory was as README.md says.

### For the owner to decide
1. **A desk doesn't wholly forget an update that it gave up, though the ticket says it does.** This
   is NOTES.md's first open question. With the default options, this script stops at its last line
   with exit code 2, and "Aki gave up update 2, which may still turn up":

       Aki asks
       Aki finishes
       Aki inks
       Aki finishes
       Aki asks
       Aki finishes
       Aki inks
       Aki gives up
       Aki asks
       Aki finishes
       Aki hands on

   A crash and a restart don't clear it. Here no node got update 2, and without `play` none can,
   though a real desk couldn't know that. So an assistant can never drop a chore by giving it up.
2. **Borrowing uses a clock that all the desks share.** This is NOTES.md's second open question. The
   simulator's answers are right. But once updates can be given up, real desks that copied these
   rules would be relying on their clocks to keep the spec's rule about borrowed views.
3. **A finished chapter may count fewer than five updates a page.** Try `Aki asks`, `Aki finishes`,
   `Aki inks`, `Aki gives up` and `play`, with `--pages 1 --assistants 1 --readers 0 --nodes 3`.
   Update 1 reaches the nodes only after `play`, and takes effect, but the summary says
   "Updates: 4". That follows the ticket and NOTES.md.
4. **A script whose lines end in CR alone is read as one line.** If it begins with a comment, as in
   `# day\rAki asks\r`, nothing happens, and the run ends with "Steps: 0" and exit code 0. Otherwise
   it's refused. No page promises those line endings, and they're rare.

## 2027-01-09, at e55ea8e (a second look at the same code)

**No bug found.** The four points above are still for the owner to decide.

### What I tried
- The first review met only one view that was too old to borrow, so I drew 10,000 scripts that aim
  for them: assistants give up updates that one node holds, while slow readers look elsewhere. They
  had about 5,400 such views, 520 borrowings from a later assistant in the same collect, 54 from a
  repeated update, and 480 views that took more than assistants + 2 collects. Each scripted view's
  updates, collects and reason matched my model, which I wrote after reading the code. Each also
  matched what a majority held at its instant, and none took more collects than README.md allows.
  Half ended in `play`, and finished the chapter. No update number was ever given to two updates.
- Large scripts: 400,000 held replies, heard in one line or in many; one update resumed 200,000
  times, or given up 100,000 times; 50,000 nodes or readers down at `play`; and 20,000 readers whose
  views return newest first. The slowest took 19 s, for 28 million steps.
- Two large counts, or two extreme faults, at once, such as 1,000 pages with 1,000 assistants, and
  99% loss with only a bare majority alive. The slowest was
  `--loss 0 --repeats 99 --assistants 10 --pages 20`, which took 33 s for 90 million steps.
- 4,000 tiny studios, with anything from none to all of their nodes dead. Only dead nodes stayed
  down, the exit codes were right, `--quiet` changed no summary, and `play` alone gave the same run
  as no script. Over 50,000 updates, crashes came at the rate asked for.
- A script that arrives slowly, or half a line at a time, and output that's appended to its own
  script. A slow or non-blocking output pipe, and a closed or full standard error. UTF-16, no-break
  spaces, control characters and a byte-order mark in mid-file, which are all refused by line.
  Repeated options, the extreme seeds, and 4,294,967,295 pages under a script.

### For the owner to decide
5. **One zero too many in a count can use up the machine's memory, with no warning.** README.md
   names this gap. `--assistants 3000` takes 2.7 GB, and so does `--assistants 1000 --nodes 51`,
   since the counts multiply. `--assistants 20000` passed 5 GB in about 2 s, and
   `--readers 100000000` in less than one, and I stopped both there. A script of 10,000 views takes
   1.2 GB with 1,000 assistants, even without `play`. Under a memory limit, the program does exit
   with 102. Should it refuse a studio that plainly won't fit?
