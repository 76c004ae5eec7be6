// Runs that the simulator draws from a seed, from the start or after `play`.
import server/scenarios { CommandResult }
import /src/main { expect_script, lone_assistant, run_script, run_tool }
import /src/transcript

with scenarios

const no_faults = "--loss 0 --repeats 0 --crashes 0"

test "a lone assistant's run begins with a view and an update" {
  result = run_tool("{lone_assistant} {no_faults}")
  expect result.exit_code == 0
  expect result.stdout.lines()[..7] == [
    "1 page, 1 assistant, 0 readers, 1 node, seed 1",
    "     7  Aki gets the view asked for at step 1",
    "          Aki at update 0: penciled 1",
    "          Collected (0) (0).",
    "          The last two match, so the desks stood this way at step 5.",
    "     8  Aki starts update 1: inked 1",
    "    10  Aki finishes update 1",
  ]
}

test "a seed gives this whole run, with a dead node, a crash and a borrowed view" {
  printed = """
    1 page, 1 assistant, 1 reader, 3 nodes, seed 51
        21  Aki gets the view asked for at step 2
              Aki at update 0: penciled 1
              Collected (0) (0).
              The last two match, so the desks stood this way at step 17.
        24  Aki starts update 1: inked 1
        32  Aki finishes update 1
        71  Aki gets the view asked for at step 33
              Aki at update 1: inked 1
              Collected (1) (1).
              The last two match, so the desks stood this way at step 51.
        73  Aki starts update 2: handed on 1
        75  Node 1 crashes
        80  Aki finishes update 2
        94  Reader 1 gets the view asked for at step 1
              Aki at update 1: inked 1
              Collected (0) (2).
              Aki went from update 0 to 2, so this view is borrowed from update 2.
              Aki took it in steps 33-71, within this request. The desks stood this way at step 51.
       104  Aki gets the view asked for at step 81
              Aki at update 2: handed on 1
              Collected (2) (2).
              The last two match, so the desks stood this way at step 98.
       105  Aki starts update 3: handed on 1; received 1
       110  Aki finishes update 3
       131  Aki gets the view asked for at step 111
              Aki at update 3: handed on 1; received 1
              Collected (3) (3).
              The last two match, so the desks stood this way at step 123.
       132  Aki starts update 4: received 1
       138  Aki finishes update 4
       161  Aki gets the view asked for at step 139
              Aki at update 4: received 1
              Collected (4) (4).
              The last two match, so the desks stood this way at step 155.
       162  Aki starts update 5: toned 1
       163  Aki's desk crashes
       171  Aki's desk restarts
       180  Aki finishes update 5
       213  Aki gets the view asked for at step 181
              Aki at update 5: toned 1
              Collected (5) (5).
              The last two match, so the desks stood this way at step 207.
       222  Reader 1 gets the view asked for at step 144
              Aki at update 5: toned 1
              Collected (4) (5) (5).
              The last two match, so the desks stood this way at step 216.
    The chapter is finished. Every view passed the audit.
    Views: 8. Borrowed: 1. Most collects for one view: 3.
    Updates: 5. Crashes: 2. Messages: 193. Steps: 222.
    """

  options = "--pages 1 --assistants 1 --readers 1 --nodes 3 --crashes 50 --dead-nodes 1 --seed 51"
  expect run_tool(options) == CommandResult { stdout: "{printed}\n" }
}

test "every printed view lists every page, and the printed run bears out its reason" {
  (pages, assistants) = each((1, 1), (2, 4), (6, 3), (7, 2), (11, 5))
  seed = each(1..=3)
  result = run_tool("--pages {pages} --assistants {assistants} --crashes 50 --seed {seed}")
  views = transcript.check_views(result.stdout, pages, assistants)
  expect result.exit_code == 0 and result.stdout.contains("Views: {views}. ")
}

test "a quiet run prints only the heading and the summary" {
  expect run_tool("{lone_assistant} {no_faults} --quiet") == CommandResult {
    stdout: "1 page, 1 assistant, 0 readers, 1 node, seed 1\n"
      + "The chapter is finished. Every view passed the audit.\n"
      + "Views: 6. Borrowed: 0. Most collects for one view: 2.\n"
      + "Updates: 5. Crashes: 0. Messages: 46. Steps: 57.\n",
  }
}

test "a run that loses its majority says so, and exits with 3" {
  result = run_tool("--dead-nodes 3")
  expect result.exit_code == 3 and result.stdout.contains("Work has stopped")
}

test "the views from before a majority was lost are still printed" {
  printed = """
    2 pages, 2 assistants, 0 readers, 3 nodes, seed 30
        29  Ben gets the view asked for at step 6
              Aki at update 0: penciled 1
              Ben at update 0: penciled 2
              Collected (0 0) (0 0).
              The last two match, so the desks stood this way at step 23.
        30  Ben starts update 1: inked 2
        32  Node 1 crashes
        37  Ben finishes update 1
        56  Ben gets the view asked for at step 39
              Aki at update 0: penciled 1
              Ben at update 1: inked 2
              Collected (0 1) (0 1).
              The last two match, so the desks stood this way at step 48.
        57  Ben starts update 2: handed on 2
        60  Node 2 crashes
        65  Ben finishes update 2
    Work has stopped, because no majority of the nodes is left. Every view passed the audit.
    Views: 2. Borrowed: 0. Most collects for one view: 2.
    Updates: 2. Crashes: 2. Messages: 65. Steps: 75.
    """

  options = "--pages 2 --assistants 2 --readers 0 --nodes 3 --dead-nodes 2 --seed 30"
  expect run_tool(options) == CommandResult { exit_code: 3, stdout: "{printed}\n" }
}

test "play follows the seed and the fault options" {
  expect_script(
    "--pages 6 --assistants 3 --readers 2 --nodes 5 --seed 7 --loss 30 --crashes 80 --quiet",
    day: """
      # Nothing of my own.
      play
      """,
    printed: """
      6 pages, 3 assistants, 2 readers, 5 nodes, seed 7
      The chapter is finished. Every view passed the audit.
      Views: 54. Borrowed: 13. Most collects for one view: 5.
      Updates: 30. Crashes: 25. Messages: 3578. Steps: 4057.
      """,
  )
}

test "play alone gives the same run as no script" {
  options = "--pages 2 --seed {each(1..=3)} --loss 20 --crashes 60"
  expect run_script(options, "play") == run_tool(options)
}
