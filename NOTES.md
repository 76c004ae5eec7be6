# Notes

## Open questions about the spec
- **When does an update count as made?** The spec asks for a "true instantaneous view", but an
  update reaches the nodes one at a time. Here it counts from the step at which a majority of the
  nodes hold it, or a later one from the same assistant.
- **What does a crash destroy?** The spec doesn't say. Here it destroys memory but not disks. A node
  saves a record before it answers, and a desk saves an update, and the number of each round of
  messages, before it sends them. A node may also fail for good, but it never comes back empty. If
  one did, a view could miss a finished update.
- **How is a page handed on?** The spec doesn't say. Here the inker marks it as handed on, the next
  assistant receives it, and only then does the inker strike it off.
- **Is the chapter finished if nobody can see that it is?** The last update may finish just before
  the majority is lost, as with `--pages 1 --dead-nodes 3 --seed 7`. Here that counts as work that
  has stopped, and exits with 3.
- **How large may a studio be?** The spec sets no limit, so nor does the program. With
  `--assistants 100000` it takes gigabytes of memory in seconds. It could refuse such a studio.

## Rules that must always hold
1. The view that I get is how all the desks really stood at one instant during my request.
2. Of any two views, one is at least as new as the other for every assistant.
3. My view includes every update that finished before I asked for it.
4. If my view is borrowed, it was taken entirely during my own request.
5. No view loses a page.
6. Busy assistants can't keep me waiting forever, and nor can a minority of dead nodes.
7. The reason that's printed with my view is true.

## Other rules
- The pages are split into one batch for each assistant, in order. Each assistant's batch is toned
  by the next, and the last one's by the first. A lone assistant does both jobs.
- A page takes five updates: inking, handing on, receiving, striking off and toning.
- Assistants' views are printed as well as readers'. A request that a crash cuts short prints
  nothing, and the desk asks again after it restarts.
- A run ends when every desk has seen the chapter finished, or when no majority of nodes is left.
- A crash comes just after the update that sets it off has started, so a quick update may be over by
  then. It hits a node or a desk that's up, if any is.
- Desks always restart. Only the nodes of `--dead-nodes`, which are the lowest-numbered, stay down.
- `--loss` and `--repeats` stop at 99, since a run would never end at 100. Only a message that
  isn't lost is repeated, and a repeat may itself be lost or repeated.
- Counts of pages, desks and nodes have to fit in 32 bits.
- The same options give the same run.
