// What a script's sentences do, and how a run stops at one that can't happen.
import server/scenarios
import /src/main { expect_script, lone_assistant }

with scenarios

test "an update reaches one node, its writer crashes, and two readers ask different nodes" {
  expect_script(
    "--pages 2 --assistants 2 --readers 2 --nodes 3",
    day: """
      # An update reaches one node, and its writer crashes.
      Aki asks
      Aki finishes
      Aki inks
      Aki sends to 1
      Aki crashes
      show

      Reader 1 asks
      Reader 1 finishes on 2 3   # misses it
      Reader 2 asks
      Reader 2 finishes on 1 2   # finds it
      Reader 1 asks
      Reader 1 finishes on 3 2   # can't miss it now
      Aki restarts
      Aki  reaches  1 2 3
      show
      """,
    printed: """
      2 pages, 2 assistants, 2 readers, 3 nodes, seed 1
          13  Aki gets the view asked for at step 1
                Aki at update 0: penciled 1
                Ben at update 0: penciled 2
                Collected (0 0) (0 0).
                The last two match, so the desks stood this way at step 9.
          14  Aki starts update 1: inked 1
          16  Aki's desk crashes
          16  The studio now
                Node 1 holds (1 0).
                Node 2 holds (0 0).
                Node 3 holds (0 0).
                A majority holds (0 0).
                Aki is down, with update 1 unfinished.
          29  Reader 1 gets the view asked for at step 17
                Aki at update 0: penciled 1
                Ben at update 0: penciled 2
                Collected (0 0) (0 0).
                The last two match, so the desks stood this way at step 25.
          42  Reader 2 gets the view asked for at step 30
                Aki at update 1: inked 1
                Ben at update 0: penciled 2
                Collected (1 0) (1 0).
                The last two match, so the desks stood this way at step 38.
          55  Reader 1 gets the view asked for at step 43
                Aki at update 1: inked 1
                Ben at update 0: penciled 2
                Collected (1 0) (1 0).
                The last two match, so the desks stood this way at step 51.
          56  Aki's desk restarts
          60  Aki finishes update 1
          62  The studio now
                Node 1 holds (1 0).
                Node 2 holds (1 0).
                Node 3 holds (1 0).
                A majority holds (1 0).
      The script is over. Every view passed the audit.
      Views: 4. Borrowed: 0. Most collects for one view: 2.
      Updates: 1. Crashes: 1. Messages: 70. Steps: 62.
      """,
  )
}

test "replies from before a crash are heard, and count for nothing" {
  expect_script(
    "--pages 1 --assistants 1 --readers 1 --nodes 4",
    day: """
      show
      Reader 1 asks
      Reader 1 sends to 1 2 3
      Reader 1 crashes
      Node 1 crashes
      show
      Reader 1 restarts
      Reader 1 asks
      Reader 1 sends to 2
      Reader 1 hears from 1 2 3   # all from before the crash
      show
      Reader 1 finishes           # only 3 and 4 are left to reach
      Aki asks
      Aki reaches 4 3 2
      Aki finishes on 4 1 2
      show
      Reader 1 hears from 2
      Reader 1 finishes
      """,
    printed: """
      1 page, 1 assistant, 1 reader, 4 nodes, seed 1
           0  The studio now
                Node 1 holds (0).
                Node 2 holds (0).
                Node 3 holds (0).
                Node 4 holds (0).
                A majority holds (0).
           5  Reader 1's desk crashes
           6  Node 1 crashes
           6  The studio now
                Node 1 holds (0), and is down.
                Node 2 holds (0).
                Node 3 holds (0).
                Node 4 holds (0).
                A majority holds (0).
                Reader 1 is down.
           7  Reader 1's desk restarts
          12  The studio now
                Node 1 holds (0), and is down.
                Node 2 holds (0).
                Node 3 holds (0).
                Node 4 holds (0).
                A majority holds (0).
                Reader 1 is collecting, and has heard from no node.
          27  The studio now
                Node 1 holds (0), and is down.
                Node 2 holds (0).
                Node 3 holds (0).
                Node 4 holds (0).
                A majority holds (0).
                Aki is writing back, and has heard from 2 4.
                Reader 1 is collecting, and has heard from 3 4.
          40  Reader 1 gets the view asked for at step 8
                Aki at update 0: penciled 1
                Collected (0) (0).
                The last two match, so the desks stood this way at step 34.
      The script is over. Every view passed the audit.
      Views: 1. Borrowed: 0. Most collects for one view: 2.
      Updates: 0. Crashes: 2. Messages: 41. Steps: 40.
      """,
  )
}

test "a quiet script takes a page through every chore, and hides `show`" {
  expect_script(
    "--pages 1 --assistants 9 --readers 0 --nodes 3 --quiet",
    day: """
      Aki asks
      Aki finishes
      Aki inks
      Aki finishes
      Aki asks
      Aki finishes
      Aki hands on
      Aki finishes
      Ben asks
      Ben finishes
      Ben receives
      Ben finishes
      Aki asks
      Aki finishes
      Aki strikes off
      Aki finishes
      Ben asks
      Ben finishes
      Ben tones
      Ben finishes
      show
      Assistant 9 asks
      Assistant 9 finishes
      """,
    printed: """
      1 page, 9 assistants, 0 readers, 3 nodes, seed 1
      The script is over. Every view passed the audit.
      Views: 6. Borrowed: 0. Most collects for one view: 2.
      Updates: 5. Crashes: 0. Messages: 115. Steps: 103.
      """,
  )
}

test "a script may end with a desk waiting, and the fault options don't touch it" {
  expect_script(
    "{lone_assistant} --loss 99 --repeats 99",
    day: "Aki asks\nAki reaches 1",
    printed: """
      1 page, 1 assistant, 0 readers, 1 node, seed 1
      The script is over. Every view passed the audit.
      Views: 0. Borrowed: 0. Most collects for one view: 0.
      Updates: 0. Crashes: 0. Messages: 3. Steps: 3.
      """,
  )
}

test "a line that can't happen stops the run, and leaves what was printed" {
  expect_script(
    "--pages 1 --assistants 1 --readers 0 --nodes 3",
    day: """
      Aki asks
      Aki finishes
      Aki inks
      Node 3 crashes

      Aki reaches 1 2 3
      """,
    printed: """
      1 page, 1 assistant, 0 readers, 3 nodes, seed 1
          13  Aki gets the view asked for at step 1
                Aki at update 0: penciled 1
                Collected (0) (0).
                The last two match, so the desks stood this way at step 9.
          14  Aki starts update 1: inked 1
          15  Node 3 crashes
      """,
    refusal: "line 6: Node 3 is down",
  )
}

test "an assistant can only do what their own view allows" {
  expect_script(
    "--pages 1 --assistants 2 --readers 0 --nodes 1",
    day: """
      Aki asks
      Aki finishes
      Aki inks
      Aki finishes
      Aki asks
      Aki finishes
      Aki hands on
      Aki finishes
      Aki asks
      Aki finishes
      Ben asks
      Ben finishes
      Ben receives
      Ben finishes
      # Aki's view is from before Ben had the page.
      Aki strikes off
      show
      """,
    printed: """
      1 page, 2 assistants, 0 readers, 1 node, seed 1
           7  Aki gets the view asked for at step 1
                Aki at update 0: penciled 1
                Ben at update 0: no pages
                Collected (0 0) (0 0).
                The last two match, so the desks stood this way at step 5.
           8  Aki starts update 1: inked 1
          10  Aki finishes update 1
          17  Aki gets the view asked for at step 11
                Aki at update 1: inked 1
                Ben at update 0: no pages
                Collected (1 0) (1 0).
                The last two match, so the desks stood this way at step 15.
          18  Aki starts update 2: handed on 1
          20  Aki finishes update 2
          27  Aki gets the view asked for at step 21
                Aki at update 2: handed on 1
                Ben at update 0: no pages
                Collected (2 0) (2 0).
                The last two match, so the desks stood this way at step 25.
          34  Ben gets the view asked for at step 28
                Aki at update 2: handed on 1
                Ben at update 0: no pages
                Collected (2 0) (2 0).
                The last two match, so the desks stood this way at step 32.
          35  Ben starts update 1: received 1
          37  Ben finishes update 1
      """,
    refusal: "line 16: Aki's view shows no page that its toner has received, ready to strike off",
  )
}
