# Notes

## Open questions about the spec
- **When does an update count as made?** The spec asks for a "true instantaneous view", but an
  update reaches the nodes one at a time. Here it counts from the step at which a majority of the
  nodes hold it, or a later one from the same assistant.
- **What does a crash destroy?** The spec doesn't say. Here it destroys memory but not disks. A node
  saves a record before it answers, and a desk saves an update before it sends it. A node may also
  fail for good, but it never comes back empty.
- **How is a page handed on?** The spec doesn't say. Here the inker marks it as handed on, the next
  assistant receives it, and only then does the inker strike it off.

## Rules that must always hold
1. The view that I get is how all the desks really stood at one instant during my request.
2. Of any two views, one is at least as new as the other for every assistant.
3. My view includes every update that finished before I asked for it.
4. If my view is borrowed, it was taken entirely during my own request.
5. No view loses a page.
6. Busy assistants can't keep me waiting forever, and nor can a minority of dead nodes.
