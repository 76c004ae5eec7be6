// When a desk borrows a view, and from whom.
import server/scenarios
import /src/main { expect_script, run_script }

with scenarios

test "a scripted reader borrows from an update that only one node holds" {
  expect_script(
    "--pages 4 --assistants 2 --readers 1 --nodes 3",
    day: """
      Reader 1 asks
      Reader 1 reaches 1 2
      Reader 1 reaches 2 3
      Ben asks
      Ben finishes
      Ben inks
      Ben finishes
      Ben asks
      Ben finishes
      Ben hands on
      Ben reaches 3
      show
      Reader 1 reaches 3 1
      show
      """,
    printed: """
      4 pages, 2 assistants, 1 reader, 3 nodes, seed 1
          22  Ben gets the view asked for at step 10
                Aki at update 0: penciled 1-2
                Ben at update 0: penciled 3-4
                Collected (0 0) (0 0).
                The last two match, so the desks stood this way at step 18.
          23  Ben starts update 1: penciled 4; inked 3
          27  Ben finishes update 1
          40  Ben gets the view asked for at step 28
                Aki at update 0: penciled 1-2
                Ben at update 1: penciled 4; inked 3
                Collected (0 1) (0 1).
                The last two match, so the desks stood this way at step 36.
          41  Ben starts update 2: penciled 4; handed on 3
          43  The studio now
                Node 1 holds (0 1).
                Node 2 holds (0 1).
                Node 3 holds (0 2).
                A majority holds (0 1).
                Ben is writing update 2, and has heard from 3.
                Reader 1 is collecting, and has heard from no node.
          47  Reader 1 gets the view asked for at step 1
                Aki at update 0: penciled 1-2
                Ben at update 1: penciled 4; inked 3
                Collected (0 0) (0 2).
                Ben went from update 0 to 2, so this view is borrowed from update 2.
                Ben took it in steps 28-40, within this request. The desks stood this way at step 36.
          47  The studio now
                Node 1 holds (0 1).
                Node 2 holds (0 1).
                Node 3 holds (0 2).
                A majority holds (0 1).
                Ben is writing update 2, and has heard from 3.
      The script is over. Every view passed the audit.
      Views: 3. Borrowed: 1. Most collects for one view: 2.
      Updates: 1. Crashes: 0. Messages: 54. Steps: 47.
      """,
  )
}

test "a view that's borrowed at second hand names the desk that first took it" {
  expect_script(
    "--pages 4 --assistants 2 --readers 1 --nodes 1",
    day: """
      Reader 1 asks
      Reader 1 reaches 1
      Aki asks
      Aki finishes
      Aki inks
      Aki finishes
      Aki asks
      Aki reaches 1
      Reader 1 reaches 1
      Ben asks
      Ben finishes
      Ben inks
      Ben finishes
      Ben asks
      Ben finishes
      Ben inks
      Ben finishes
      Aki finishes
      Aki inks
      Aki finishes
      Reader 1 finishes
      """,
    printed: """
      4 pages, 2 assistants, 1 reader, 1 node, seed 1
          10  Aki gets the view asked for at step 4
                Aki at update 0: penciled 1-2
                Ben at update 0: penciled 3-4
                Collected (0 0) (0 0).
                The last two match, so the desks stood this way at step 8.
          11  Aki starts update 1: penciled 2; inked 1
          13  Aki finishes update 1
          25  Ben gets the view asked for at step 19
                Aki at update 1: penciled 2; inked 1
                Ben at update 0: penciled 3-4
                Collected (1 0) (1 0).
                The last two match, so the desks stood this way at step 23.
          26  Ben starts update 1: penciled 4; inked 3
          28  Ben finishes update 1
          35  Ben gets the view asked for at step 29
                Aki at update 1: penciled 2; inked 1
                Ben at update 1: penciled 4; inked 3
                Collected (1 1) (1 1).
                The last two match, so the desks stood this way at step 33.
          36  Ben starts update 2: inked 3-4
          38  Ben finishes update 2
          42  Aki gets the view asked for at step 14
                Aki at update 1: penciled 2; inked 1
                Ben at update 1: penciled 4; inked 3
                Collected (1 0) (1 2).
                Ben went from update 0 to 2, so this view is borrowed from update 2.
                Ben took it in steps 29-35, within this request. The desks stood this way at step 33.
          43  Aki starts update 2: inked 1-2
          45  Aki finishes update 2
          47  Reader 1 gets the view asked for at step 1
                Aki at update 1: penciled 2; inked 1
                Ben at update 1: penciled 4; inked 3
                Collected (0 0) (2 2).
                Aki went from update 0 to 2, so this view is borrowed from update 2.
                Ben took it in steps 29-35, within this request. The desks stood this way at step 33.
      The script is over. Every view passed the audit.
      Views: 5. Borrowed: 2. Most collects for one view: 2.
      Updates: 4. Crashes: 0. Messages: 38. Steps: 47.
      """,
  )
}

test "an update that follows a given-up one doesn't lend when it's only two past" {
  expect_script(
    "--pages 3 --assistants 1 --readers 1 --nodes 3",
    day: """
      Aki asks
      Aki finishes
      Aki inks
      Aki sends to 1
      Aki gives up
      Reader 1 asks
      Aki asks
      Reader 1 reaches 2 3
      Aki finishes
      Aki inks
      Aki finishes
      Reader 1 finishes
      """,
    printed: """
      3 pages, 1 assistant, 1 reader, 3 nodes, seed 1
          13  Aki gets the view asked for at step 1
                Aki at update 0: penciled 1-3
                Collected (0) (0).
                The last two match, so the desks stood this way at step 9.
          14  Aki starts update 1: penciled 2-3; inked 1
          16  Aki gives up update 1
          34  Aki gets the view asked for at step 18
                Aki at update 1: penciled 2-3; inked 1
                Collected (1) (1).
                The last two match, so the desks stood this way at step 30.
          35  Aki starts update 2: penciled 3; inked 1-2
          39  Aki finishes update 2
          55  Reader 1 gets the view asked for at step 17
                Aki at update 2: penciled 3; inked 1-2
                Collected (0) (2) (2).
                The last two match, so the desks stood this way at step 51.
      The script is over. Every view passed the audit.
      Views: 3. Borrowed: 0. Most collects for one view: 3.
      Updates: 1. Crashes: 0. Messages: 64. Steps: 55.
      """,
  )
}

test "a reader can't tell which of two desks asked first" {
  given_up = "Aki asks\nAki finishes\nAki inks\nAki sends to 1\nAki gives up"
  asks = each("Reader 1 asks\nAki asks", "Aki asks\nReader 1 asks")
  rest = "Reader 1 reaches 2 3\nAki finishes\nAki inks\nAki finishes\nReader 1 finishes"
  day = "{given_up}\n{asks}\n{rest}"
  result = run_script("--pages 3 --assistants 1 --readers 1 --nodes 3", day)
  expect result.stdout.lines().last_where(line => line.contains("Collected"))?.trim()
    == "Collected (0) (2) (2)."
}

test "an update that's three past lends, though the two before it were given up" {
  expect_script(
    "--pages 3 --assistants 1 --readers 1 --nodes 3",
    day: """
      Aki asks
      Aki finishes
      Aki inks
      Aki sends to 1
      Aki gives up
      Reader 1 asks
      Reader 1 reaches 2 3
      Aki asks
      Aki finishes
      Aki inks
      Aki sends to 1
      Aki gives up
      Aki asks
      Aki finishes
      Aki inks
      Aki finishes
      Reader 1 finishes
      """,
    printed: """
      3 pages, 1 assistant, 1 reader, 3 nodes, seed 1
          13  Aki gets the view asked for at step 1
                Aki at update 0: penciled 1-3
                Collected (0) (0).
                The last two match, so the desks stood this way at step 9.
          14  Aki starts update 1: penciled 2-3; inked 1
          16  Aki gives up update 1
          34  Aki gets the view asked for at step 22
                Aki at update 1: penciled 2-3; inked 1
                Collected (1) (1).
                The last two match, so the desks stood this way at step 30.
          35  Aki starts update 2: penciled 3; inked 1-2
          37  Aki gives up update 2
          50  Aki gets the view asked for at step 38
                Aki at update 2: penciled 3; inked 1-2
                Collected (2) (2).
                The last two match, so the desks stood this way at step 46.
          51  Aki starts update 3: inked 1-3
          55  Aki finishes update 3
          63  Reader 1 gets the view asked for at step 17
                Aki at update 2: penciled 3; inked 1-2
                Collected (0) (3).
                Aki went from update 0 to 3, so this view is borrowed from update 3.
                Aki took it in steps 38-50, within this request. The desks stood this way at step 46.
      The script is over. Every view passed the audit.
      Views: 4. Borrowed: 1. Most collects for one view: 2.
      Updates: 1. Crashes: 0. Messages: 73. Steps: 63.
      """,
  )
}

test "a given-up update counts as finished once it's repeated and finishes" {
  expect_script(
    "--pages 3 --assistants 1 --readers 1 --nodes 3",
    day: """
      Aki asks
      Aki finishes
      Aki inks
      Aki sends to 1
      Aki gives up
      Reader 1 asks
      Reader 1 reaches 2 3
      Aki asks
      Aki finishes on 2 3
      Aki inks   # the same update again
      Aki finishes
      Aki asks
      Aki finishes
      Aki inks
      Aki finishes
      Reader 1 finishes
      """,
    printed: """
      3 pages, 1 assistant, 1 reader, 3 nodes, seed 1
          13  Aki gets the view asked for at step 1
                Aki at update 0: penciled 1-3
                Collected (0) (0).
                The last two match, so the desks stood this way at step 9.
          14  Aki starts update 1: penciled 2-3; inked 1
          16  Aki gives up update 1
          34  Aki gets the view asked for at step 22
                Aki at update 0: penciled 1-3
                Collected (0) (0).
                The last two match, so the desks stood this way at step 30.
          35  Aki starts update 1: penciled 2-3; inked 1
          39  Aki finishes update 1
          52  Aki gets the view asked for at step 40
                Aki at update 1: penciled 2-3; inked 1
                Collected (1) (1).
                The last two match, so the desks stood this way at step 48.
          53  Aki starts update 2: penciled 3; inked 1-2
          57  Aki finishes update 2
          65  Reader 1 gets the view asked for at step 17
                Aki at update 1: penciled 2-3; inked 1
                Collected (0) (2).
                Aki went from update 0 to 2, so this view is borrowed from update 2.
                Aki took it in steps 40-52, within this request. The desks stood this way at step 48.
      The script is over. Every view passed the audit.
      Views: 4. Borrowed: 1. Most collects for one view: 2.
      Updates: 2. Crashes: 0. Messages: 74. Steps: 65.
      """,
  )
}

test "an assistant who can't lend is passed over for the next who can" {
  expect_script(
    "--pages 4 --assistants 2 --readers 1 --nodes 3",
    day: """
      Aki asks
      Aki finishes
      Aki inks
      Aki sends to 1
      Aki gives up
      Reader 1 asks
      Reader 1 reaches 2 3
      Aki asks
      Aki finishes
      Aki inks
      Aki finishes
      Ben asks
      Ben finishes
      Ben inks
      Ben finishes
      Ben asks
      Ben finishes
      Ben inks
      Ben finishes
      Reader 1 finishes
      """,
    printed: """
      4 pages, 2 assistants, 1 reader, 3 nodes, seed 1
          13  Aki gets the view asked for at step 1
                Aki at update 0: penciled 1-2
                Ben at update 0: penciled 3-4
                Collected (0 0) (0 0).
                The last two match, so the desks stood this way at step 9.
          14  Aki starts update 1: penciled 2; inked 1
          16  Aki gives up update 1
          34  Aki gets the view asked for at step 22
                Aki at update 1: penciled 2; inked 1
                Ben at update 0: penciled 3-4
                Collected (1 0) (1 0).
                The last two match, so the desks stood this way at step 30.
          35  Aki starts update 2: inked 1-2
          39  Aki finishes update 2
          52  Ben gets the view asked for at step 40
                Aki at update 2: inked 1-2
                Ben at update 0: penciled 3-4
                Collected (2 0) (2 0).
                The last two match, so the desks stood this way at step 48.
          53  Ben starts update 1: penciled 4; inked 3
          57  Ben finishes update 1
          70  Ben gets the view asked for at step 58
                Aki at update 2: inked 1-2
                Ben at update 1: penciled 4; inked 3
                Collected (2 1) (2 1).
                The last two match, so the desks stood this way at step 66.
          71  Ben starts update 2: inked 3-4
          75  Ben finishes update 2
          83  Reader 1 gets the view asked for at step 17
                Aki at update 2: inked 1-2
                Ben at update 1: penciled 4; inked 3
                Collected (0 0) (2 2).
                Ben went from update 0 to 2, so this view is borrowed from update 2.
                Ben took it in steps 58-70, within this request. The desks stood this way at step 66.
      The script is over. Every view passed the audit.
      Views: 5. Borrowed: 1. Most collects for one view: 2.
      Updates: 3. Crashes: 0. Messages: 94. Steps: 83.
      """,
  )
}
