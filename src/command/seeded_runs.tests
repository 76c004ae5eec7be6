// Runs that the simulator draws from a seed, from the start or after `play`.
import server/scenarios { CommandResult }
import /src/main { expect_script, lone_assistant, run_script, run_tool }
import /src/transcript

with scenarios

const no_faults = "--loss 0 --repeats 0 --crashes 0"

test "a lone assistant's run begins with a view and an update" {
  result = run_tool("{lone_assistant} {no_faults}")
  expect result.exit_code == 0
  expect result.stdout.lines()[..7] == [
    "1 page, 1 assistant, 0 readers, 1 node, seed 1",
    "     7  Aki gets the view asked for at step 1",
    "          Aki at update 0: penciled 1",
    "          Collected (0) (0).",
    "          The last two match, so the desks stood this way at step 5.",
    "     8  Aki starts update 1: inked 1",
    "    10  Aki finishes update 1",
  ]
}

test "every printed view lists every page, and the printed run bears out its reason" {
  (pages, assistants) = each((1, 1), (2, 4), (6, 3), (7, 2), (11, 5))
  seed = each(1..=3)
  result = run_tool("--pages {pages} --assistants {assistants} --crashes 50 --seed {seed}")
  views = transcript.check_views(result.stdout, pages, assistants)
  expect result.exit_code == 0 and result.stdout.contains("Views: {views}. ")
}

test "a quiet run prints only the heading and the summary" {
  expect run_tool("{lone_assistant} {no_faults} --quiet") == CommandResult {
    stdout: "1 page, 1 assistant, 0 readers, 1 node, seed 1\n"
      + "The chapter is finished. Every view passed the audit.\n"
      + "Views: 6. Borrowed: 0. Most collects for one view: 2.\n"
      + "Updates: 5. Crashes: 0. Messages: 46. Steps: 57.\n",
  }
}

test "a run that loses its majority says so, and exits with 3" {
  result = run_tool("--dead-nodes 3")
  expect result.exit_code == 3 and result.stdout.contains("Work has stopped")
}

test "play follows the seed and the fault options" {
  expect_script(
    "--pages 6 --assistants 3 --readers 2 --nodes 5 --seed 7 --loss 30 --crashes 80 --quiet",
    day: """
      # Nothing of my own.
      play
      """,
    printed: """
      6 pages, 3 assistants, 2 readers, 5 nodes, seed 7
      The chapter is finished. Every view passed the audit.
      Views: 54. Borrowed: 13. Most collects for one view: 5.
      Updates: 30. Crashes: 25. Messages: 3578. Steps: 4057.
      """,
  )
}

test "play alone gives the same run as no script" {
  options = "--pages 2 --seed {each(1..=3)} --loss 20 --crashes 60"
  expect run_script(options, "play") == run_tool(options)
}
