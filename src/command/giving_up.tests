// What a desk leaves behind when it gives up a request or an update.
import server/scenarios
import /src/main { expect_script }

with scenarios

test "a reader gives up while two nodes are down, and asks again later" {
  expect_script(
    "--pages 2 --assistants 2 --readers 1 --nodes 3",
    day: """
      # Two nodes are down, so the reader stops waiting, and tries again later.
      Node 2 crashes
      Node 3 crashes
      Reader 1 asks
      Reader 1 finishes
      show
      Reader 1 gives up
      show
      Node 3 restarts
      Reader 1 asks
      Reader 1 finishes
      """,
    printed: """
      2 pages, 2 assistants, 1 reader, 3 nodes, seed 1
           1  Node 2 crashes
           2  Node 3 crashes
           5  The studio now
                Node 1 holds (0 0).
                Node 2 holds (0 0), and is down.
                Node 3 holds (0 0), and is down.
                A majority holds (0 0).
                Reader 1 is collecting, and has heard from 1.
           6  Reader 1 gives up the view asked for at step 3
           6  The studio now
                Node 1 holds (0 0).
                Node 2 holds (0 0), and is down.
                Node 3 holds (0 0), and is down.
                A majority holds (0 0).
           7  Node 3 restarts
          20  Reader 1 gets the view asked for at step 8
                Aki at update 0: penciled 1
                Ben at update 0: penciled 2
                Collected (0 0) (0 0).
                The last two match, so the desks stood this way at step 16.
      The script is over. Every view passed the audit.
      Views: 1. Borrowed: 0. Most collects for one view: 2.
      Updates: 0. Crashes: 2. Messages: 19. Steps: 20.
      """,
  )
}

test "late replies to a given-up request count for nothing" {
  expect_script(
    "--pages 1 --assistants 1 --readers 1 --nodes 3",
    day: """
      Reader 1 asks
      Reader 1 reaches 1 2
      Reader 1 reaches 1 2
      Reader 1 sends to 1 2
      Reader 1 gives up
      Reader 1 hears from 1   # too late
      Reader 1 asks
      Reader 1 hears from 2   # not for this request
      show
      Reader 1 finishes
      """,
    printed: """
      1 page, 1 assistant, 1 reader, 3 nodes, seed 1
          12  Reader 1 gives up the view asked for at step 1
          15  The studio now
                Node 1 holds (0).
                Node 2 holds (0).
                Node 3 holds (0).
                A majority holds (0).
                Reader 1 is collecting, and has heard from no node.
          27  Reader 1 gets the view asked for at step 14
                Aki at update 0: penciled 1
                Collected (0) (0).
                The last two match, so the desks stood this way at step 23.
      The script is over. Every view passed the audit.
      Views: 1. Borrowed: 0. Most collects for one view: 2.
      Updates: 0. Crashes: 0. Messages: 30. Steps: 27.
      """,
  )
}

test "an assistant who gives up a request has no view" {
  expect_script(
    "--pages 2 --assistants 2 --readers 0 --nodes 1",
    day: """
      Ben asks
      Ben finishes
      Ben asks
      Ben reaches 1
      show
      Ben gives up
      Ben inks
      """,
    printed: """
      2 pages, 2 assistants, 0 readers, 1 node, seed 1
           7  Ben gets the view asked for at step 1
                Aki at update 0: penciled 1
                Ben at update 0: penciled 2
                Collected (0 0) (0 0).
                The last two match, so the desks stood this way at step 5.
          10  The studio now
                Node 1 holds (0 0).
                A majority holds (0 0).
                Ben is writing back, and has heard from no node.
          11  Ben gives up the view asked for at step 8
      """,
    refusal: "line 7: Ben needs a fresh view before starting an update",
  )
}

test "a desk that isn't waiting can't give up" {
  expect_script(
    "--pages 1 --assistants 1 --readers 1 --nodes 3",
    day: """
      Reader 1 asks
      Reader 1 gives up
      Reader 1 gives up
      """,
    printed: """
      1 page, 1 assistant, 1 reader, 3 nodes, seed 1
           2  Reader 1 gives up the view asked for at step 1
      """,
    refusal: "line 3: Reader 1 isn't waiting for the nodes",
  )
}

test "a desk that's down can't give up" {
  expect_script(
    "--pages 1 --assistants 1 --readers 0 --nodes 3",
    day: """
      Aki asks
      Aki crashes
      Aki gives up
      """,
    printed: """
      1 page, 1 assistant, 0 readers, 3 nodes, seed 1
           2  Aki's desk crashes
      """,
    refusal: "line 3: Aki's desk is down",
  )
}

test "a quiet script hides giving up" {
  expect_script(
    "--pages 1 --assistants 9 --readers 0 --nodes 3 --quiet",
    day: """
      Assistant 9 asks
      Assistant 9 gives up
      Assistant 9 asks
      Assistant 9 finishes
      """,
    printed: """
      1 page, 9 assistants, 0 readers, 3 nodes, seed 1
      The script is over. Every view passed the audit.
      Views: 1. Borrowed: 0. Most collects for one view: 2.
      Updates: 0. Crashes: 0. Messages: 18. Steps: 15.
      """,
  )
}

test "an assistant gives up an update that every node holds, and moves on" {
  expect_script(
    "--pages 4 --assistants 2 --readers 1 --nodes 3",
    day: """
      # The replies are slow, and Aki moves on.
      Aki asks
      Aki finishes
      Aki inks
      Aki sends to 1 2 3
      Aki hears from 1
      Aki gives up
      Aki hears from 2 3
      show
      Aki asks
      Aki finishes
      Aki inks
      Aki finishes
      Reader 1 asks
      Reader 1 finishes
      """,
    printed: """
      4 pages, 2 assistants, 1 reader, 3 nodes, seed 1
          13  Aki gets the view asked for at step 1
                Aki at update 0: penciled 1-2
                Ben at update 0: penciled 3-4
                Collected (0 0) (0 0).
                The last two match, so the desks stood this way at step 9.
          14  Aki starts update 1: penciled 2; inked 1
          19  Aki gives up update 1
          21  The studio now
                Node 1 holds (1 0).
                Node 2 holds (1 0).
                Node 3 holds (1 0).
                A majority holds (1 0).
          34  Aki gets the view asked for at step 22
                Aki at update 1: penciled 2; inked 1
                Ben at update 0: penciled 3-4
                Collected (1 0) (1 0).
                The last two match, so the desks stood this way at step 30.
          35  Aki starts update 2: inked 1-2
          39  Aki finishes update 2
          52  Reader 1 gets the view asked for at step 40
                Aki at update 2: inked 1-2
                Ben at update 0: penciled 3-4
                Collected (2 0) (2 0).
                The last two match, so the desks stood this way at step 48.
      The script is over. Every view passed the audit.
      Views: 3. Borrowed: 0. Most collects for one view: 2.
      Updates: 1. Crashes: 0. Messages: 56. Steps: 52.
      """,
  )
}

test "a crash and a restart don't resume a given-up update" {
  expect_script(
    "--pages 1 --assistants 1 --readers 0 --nodes 1",
    day: """
      Aki asks
      Aki finishes
      Aki inks
      Aki sends to 1
      Aki gives up
      Aki crashes
      show
      Aki restarts
      show
      """,
    printed: """
      1 page, 1 assistant, 0 readers, 1 node, seed 1
           7  Aki gets the view asked for at step 1
                Aki at update 0: penciled 1
                Collected (0) (0).
                The last two match, so the desks stood this way at step 5.
           8  Aki starts update 1: inked 1
          10  Aki gives up update 1
          11  Aki's desk crashes
          11  The studio now
                Node 1 holds (1).
                A majority holds (1).
                Aki is down.
          12  Aki's desk restarts
          12  The studio now
                Node 1 holds (1).
                A majority holds (1).
      The script is over. Every view passed the audit.
      Views: 1. Borrowed: 0. Most collects for one view: 2.
      Updates: 0. Crashes: 1. Messages: 8. Steps: 12.
      """,
  )
}

test "an update that's given up before it reaches a node can be started again" {
  expect_script(
    "--pages 1 --assistants 1 --readers 0 --nodes 1",
    day: """
      Aki asks
      Aki finishes
      Aki inks
      Aki gives up
      Aki asks
      Aki finishes
      Aki inks
      Aki finishes
      """,
    printed: """
      1 page, 1 assistant, 0 readers, 1 node, seed 1
           7  Aki gets the view asked for at step 1
                Aki at update 0: penciled 1
                Collected (0) (0).
                The last two match, so the desks stood this way at step 5.
           8  Aki starts update 1: inked 1
           9  Aki gives up update 1
          16  Aki gets the view asked for at step 10
                Aki at update 0: penciled 1
                Collected (0) (0).
                The last two match, so the desks stood this way at step 14.
          17  Aki starts update 1: inked 1
          19  Aki finishes update 1
      The script is over. Every view passed the audit.
      Views: 2. Borrowed: 0. Most collects for one view: 2.
      Updates: 1. Crashes: 0. Messages: 15. Steps: 19.
      """,
  )
}

test "a missing update still bars any other after a crash" {
  expect_script(
    "--pages 2 --assistants 2 --readers 0 --nodes 1 --quiet",
    day: """
      Ben asks
      Ben finishes
      Ben inks
      Ben finishes
      Ben asks
      Ben finishes
      Ben hands on
      Ben finishes
      Aki asks
      Aki finishes
      Aki receives
      Aki gives up
      Aki crashes
      Aki restarts
      Aki asks
      Aki finishes
      Aki inks
      """,
    printed: """
      2 pages, 2 assistants, 0 readers, 1 node, seed 1
      """,
    refusal: "line 17: Aki gave up update 1, which may still turn up, and has to repeat it or get a view that shows it",
  )
}

test "play repeats a missing update, though its assistant could also ink" {
  expect_script(
    "--pages 2 --assistants 2 --readers 0 --nodes 1 --seed 3",
    day: """
      Ben asks
      Ben finishes
      Ben inks
      Ben finishes
      Ben asks
      Ben finishes
      Ben hands on
      Ben finishes
      Aki asks
      Aki finishes
      Aki receives
      Aki gives up
      Aki asks
      Aki finishes
      play
      """,
    printed: """
      2 pages, 2 assistants, 0 readers, 1 node, seed 3
           7  Ben gets the view asked for at step 1
                Aki at update 0: penciled 1
                Ben at update 0: penciled 2
                Collected (0 0) (0 0).
                The last two match, so the desks stood this way at step 5.
           8  Ben starts update 1: inked 2
          10  Ben finishes update 1
          17  Ben gets the view asked for at step 11
                Aki at update 0: penciled 1
                Ben at update 1: inked 2
                Collected (0 1) (0 1).
                The last two match, so the desks stood this way at step 15.
          18  Ben starts update 2: handed on 2
          20  Ben finishes update 2
          27  Aki gets the view asked for at step 21
                Aki at update 0: penciled 1
                Ben at update 2: handed on 2
                Collected (0 2) (0 2).
                The last two match, so the desks stood this way at step 25.
          28  Aki starts update 1: penciled 1; received 2
          29  Aki gives up update 1
          36  Aki gets the view asked for at step 30
                Aki at update 0: penciled 1
                Ben at update 2: handed on 2
                Collected (0 2) (0 2).
                The last two match, so the desks stood this way at step 34.
          39  Aki starts update 1: penciled 1; received 2
          45  Aki finishes update 1
          59  Ben gets the view asked for at step 38
                Aki at update 1: penciled 1; received 2
                Ben at update 2: handed on 2
                Collected (1 2) (1 2).
                The last two match, so the desks stood this way at step 57.
          60  Ben starts update 3: no pages
          62  Ben finishes update 3
          84  Aki gets the view asked for at step 46
                Aki at update 1: penciled 1; received 2
                Ben at update 3: no pages
                Collected (1 2) (1 3) (1 3).
                The last two match, so the desks stood this way at step 72.
          85  Ben gets the view asked for at step 63
                Aki at update 1: penciled 1; received 2
                Ben at update 3: no pages
                Collected (1 3) (1 3).
                The last two match, so the desks stood this way at step 79.
          87  Aki starts update 2: inked 1; received 2
          89  Aki finishes update 2
          96  Aki gets the view asked for at step 90
                Aki at update 2: inked 1; received 2
                Ben at update 3: no pages
                Collected (2 3) (2 3).
                The last two match, so the desks stood this way at step 94.
          97  Aki starts update 3: inked 1; toned 2
         101  Aki finishes update 3
         109  Aki gets the view asked for at step 103
                Aki at update 3: inked 1; toned 2
                Ben at update 3: no pages
                Collected (3 3) (3 3).
                The last two match, so the desks stood this way at step 107.
         111  Aki starts update 4: handed on 1; toned 2
         114  Aki finishes update 4
         126  Ben gets the view asked for at step 110
                Aki at update 4: handed on 1; toned 2
                Ben at update 3: no pages
                Collected (3 3) (4 3) (4 3).
                The last two match, so the desks stood this way at step 124.
         127  Ben starts update 4: received 1
         129  Ben finishes update 4
         138  Ben gets the view asked for at step 130
                Aki at update 4: handed on 1; toned 2
                Ben at update 4: received 1
                Collected (4 4) (4 4).
                The last two match, so the desks stood this way at step 134.
         139  Ben starts update 5: toned 1
         141  Ben's desk crashes
         152  Aki gets the view asked for at step 116
                Aki at update 4: handed on 1; toned 2
                Ben at update 5: toned 1
                Collected (4 5) (4 5).
                The last two match, so the desks stood this way at step 150.
         153  Aki starts update 5: toned 2
         155  Aki's desk crashes
         157  Aki's desk restarts
         159  Aki finishes update 5
         169  Ben's desk restarts
         171  Ben finishes update 5
         178  Ben gets the view asked for at step 172
                Aki at update 5: toned 2
                Ben at update 5: toned 1
                Collected (5 5) (5 5).
                The last two match, so the desks stood this way at step 176.
         179  Aki gets the view asked for at step 160
                Aki at update 5: toned 2
                Ben at update 5: toned 1
                Collected (5 5) (5 5).
                The last two match, so the desks stood this way at step 166.
      The chapter is finished. Every view passed the audit.
      Views: 14. Borrowed: 0. Most collects for one view: 3.
      Updates: 10. Crashes: 2. Messages: 137. Steps: 179.
      """,
  )
}
