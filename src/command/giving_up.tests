// What a desk leaves behind when it gives up a request or an update.
import server/scenarios
import /src/main { expect_script }

with scenarios

test "a reader gives up while two nodes are down, and asks again later" {
  expect_script(
    "--pages 2 --assistants 2 --readers 1 --nodes 3",
    day: """
      # Two nodes are down, so the reader stops waiting, and tries again later.
      Node 2 crashes
      Node 3 crashes
      Reader 1 asks
      Reader 1 finishes
      show
      Reader 1 gives up
      show
      Node 3 restarts
      Reader 1 asks
      Reader 1 finishes
      """,
    printed: """
      2 pages, 2 assistants, 1 reader, 3 nodes, seed 1
           1  Node 2 crashes
           2  Node 3 crashes
           5  The studio now
                Node 1 holds (0 0).
                Node 2 holds (0 0), and is down.
                Node 3 holds (0 0), and is down.
                A majority holds (0 0).
                Reader 1 is collecting, and has heard from 1.
           6  Reader 1 gives up the view asked for at step 3
           6  The studio now
                Node 1 holds (0 0).
                Node 2 holds (0 0), and is down.
                Node 3 holds (0 0), and is down.
                A majority holds (0 0).
           7  Node 3 restarts
          20  Reader 1 gets the view asked for at step 8
                Aki at update 0: penciled 1
                Ben at update 0: penciled 2
                Collected (0 0) (0 0).
                The last two match, so the desks stood this way at step 16.
      The script is over. Every view passed the audit.
      Views: 1. Borrowed: 0. Most collects for one view: 2.
      Updates: 0. Crashes: 2. Messages: 19. Steps: 20.
      """,
  )
}

test "late replies to a given-up request count for nothing" {
  expect_script(
    "--pages 1 --assistants 1 --readers 1 --nodes 3",
    day: """
      Reader 1 asks
      Reader 1 reaches 1 2
      Reader 1 reaches 1 2
      Reader 1 sends to 1 2
      Reader 1 gives up
      Reader 1 hears from 1   # too late
      Reader 1 asks
      Reader 1 hears from 2   # not for this request
      show
      Reader 1 finishes
      """,
    printed: """
      1 page, 1 assistant, 1 reader, 3 nodes, seed 1
          12  Reader 1 gives up the view asked for at step 1
          15  The studio now
                Node 1 holds (0).
                Node 2 holds (0).
                Node 3 holds (0).
                A majority holds (0).
                Reader 1 is collecting, and has heard from no node.
          27  Reader 1 gets the view asked for at step 14
                Aki at update 0: penciled 1
                Collected (0) (0).
                The last two match, so the desks stood this way at step 23.
      The script is over. Every view passed the audit.
      Views: 1. Borrowed: 0. Most collects for one view: 2.
      Updates: 0. Crashes: 0. Messages: 30. Steps: 27.
      """,
  )
}

test "an assistant who gives up a request has no view" {
  expect_script(
    "--pages 2 --assistants 2 --readers 0 --nodes 1",
    day: """
      Ben asks
      Ben finishes
      Ben asks
      Ben reaches 1
      show
      Ben gives up
      Ben inks
      """,
    printed: """
      2 pages, 2 assistants, 0 readers, 1 node, seed 1
           7  Ben gets the view asked for at step 1
                Aki at update 0: penciled 1
                Ben at update 0: penciled 2
                Collected (0 0) (0 0).
                The last two match, so the desks stood this way at step 5.
          10  The studio now
                Node 1 holds (0 0).
                A majority holds (0 0).
                Ben is writing back, and has heard from no node.
          11  Ben gives up the view asked for at step 8
      """,
    refusal: "line 7: Ben needs a fresh view before starting an update",
  )
}

test "a desk that isn't waiting can't give up" {
  expect_script(
    "--pages 1 --assistants 1 --readers 1 --nodes 3",
    day: """
      Reader 1 asks
      Reader 1 gives up
      Reader 1 gives up
      """,
    printed: """
      1 page, 1 assistant, 1 reader, 3 nodes, seed 1
           2  Reader 1 gives up the view asked for at step 1
      """,
    refusal: "line 3: Reader 1 isn't waiting for the nodes",
  )
}

test "a desk that's down can't give up" {
  expect_script(
    "--pages 1 --assistants 1 --readers 0 --nodes 3",
    day: """
      Aki asks
      Aki crashes
      Aki gives up
      """,
    printed: """
      1 page, 1 assistant, 0 readers, 3 nodes, seed 1
           2  Aki's desk crashes
      """,
    refusal: "line 3: Aki's desk is down",
  )
}

test "a quiet script hides giving up" {
  expect_script(
    "--pages 1 --assistants 9 --readers 0 --nodes 3 --quiet",
    day: """
      Assistant 9 asks
      Assistant 9 gives up
      Assistant 9 asks
      Assistant 9 finishes
      """,
    printed: """
      1 page, 9 assistants, 0 readers, 3 nodes, seed 1
      The script is over. Every view passed the audit.
      Views: 1. Borrowed: 0. Most collects for one view: 2.
      Updates: 0. Crashes: 0. Messages: 18. Steps: 15.
      """,
  )
}

test "an assistant gives up an update that every node holds, and moves on" {
  expect_script(
    "--pages 4 --assistants 2 --readers 1 --nodes 3",
    day: """
      # The replies are slow, and Aki moves on.
      Aki asks
      Aki finishes
      Aki inks
      Aki sends to 1 2 3
      Aki hears from 1
      Aki gives up
      Aki hears from 2 3
      show
      Aki asks
      Aki finishes
      Aki inks
      Aki finishes
      Reader 1 asks
      Reader 1 finishes
      """,
    printed: """
      4 pages, 2 assistants, 1 reader, 3 nodes, seed 1
          13  Aki gets the view asked for at step 1
                Aki at update 0: penciled 1-2
                Ben at update 0: penciled 3-4
                Collected (0 0) (0 0).
                The last two match, so the desks stood this way at step 9.
          14  Aki starts update 1: penciled 2; inked 1
          19  Aki gives up update 1
          21  The studio now
                Node 1 holds (1 0).
                Node 2 holds (1 0).
                Node 3 holds (1 0).
                A majority holds (1 0).
          34  Aki gets the view asked for at step 22
                Aki at update 1: penciled 2; inked 1
                Ben at update 0: penciled 3-4
                Collected (1 0) (1 0).
                The last two match, so the desks stood this way at step 30.
          35  Aki starts update 2: inked 1-2
          39  Aki finishes update 2
          52  Reader 1 gets the view asked for at step 40
                Aki at update 2: inked 1-2
                Ben at update 0: penciled 3-4
                Collected (2 0) (2 0).
                The last two match, so the desks stood this way at step 48.
      The script is over. Every view passed the audit.
      Views: 3. Borrowed: 0. Most collects for one view: 2.
      Updates: 1. Crashes: 0. Messages: 56. Steps: 52.
      """,
  )
}

test "a crash and a restart don't resume a given-up update" {
  expect_script(
    "--pages 1 --assistants 1 --readers 0 --nodes 1",
    day: """
      Aki asks
      Aki finishes
      Aki inks
      Aki sends to 1
      Aki gives up
      Aki crashes
      show
      Aki restarts
      show
      """,
    printed: """
      1 page, 1 assistant, 0 readers, 1 node, seed 1
           7  Aki gets the view asked for at step 1
                Aki at update 0: penciled 1
                Collected (0) (0).
                The last two match, so the desks stood this way at step 5.
           8  Aki starts update 1: inked 1
          10  Aki gives up update 1
          11  Aki's desk crashes
          11  The studio now
                Node 1 holds (1).
                A majority holds (1).
                Aki is down.
          12  Aki's desk restarts
          12  The studio now
                Node 1 holds (1).
                A majority holds (1).
      The script is over. Every view passed the audit.
      Views: 1. Borrowed: 0. Most collects for one view: 2.
      Updates: 0. Crashes: 1. Messages: 8. Steps: 12.
      """,
  )
}

test "an update that's given up before it reaches a node can be started again" {
  expect_script(
    "--pages 1 --assistants 1 --readers 0 --nodes 1",
    day: """
      Aki asks
      Aki finishes
      Aki inks
      Aki gives up
      Aki asks
      Aki finishes
      Aki inks
      Aki finishes
      """,
    printed: """
      1 page, 1 assistant, 0 readers, 1 node, seed 1
           7  Aki gets the view asked for at step 1
                Aki at update 0: penciled 1
                Collected (0) (0).
                The last two match, so the desks stood this way at step 5.
           8  Aki starts update 1: inked 1
           9  Aki gives up update 1
          16  Aki gets the view asked for at step 10
                Aki at update 0: penciled 1
                Collected (0) (0).
                The last two match, so the desks stood this way at step 14.
          17  Aki starts update 1: inked 1
          19  Aki finishes update 1
      The script is over. Every view passed the audit.
      Views: 2. Borrowed: 0. Most collects for one view: 2.
      Updates: 1. Crashes: 0. Messages: 15. Steps: 19.
      """,
  )
}
