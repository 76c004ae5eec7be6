// These tests run the real main on a simulated machine.
import server/scenarios { CommandResult, run_command }

fn with_tool(scene: fn()) { scenarios.run(main, autostart: false, scene) }

test "a lone assistant's run begins with a view and an update" with scenarios {
  with_tool(() => {
    result = run_command("--pages 1 --assistants 1 --readers 0 --nodes 1")
    expect result.exit_code == 0
    expect result.stdout.lines()[..7] == [
      "1 page, 1 assistant, 0 readers, 1 node, seed 1",
      "     7  Aki gets the view asked for at step 1",
      "          Aki at update 0: penciled 1",
      "          Collected (0) (0).",
      "          The last two match, so the desks stood this way at step 5.",
      "     8  Aki starts update 1: inked 1",
      "    10  Aki finishes update 1",
    ]
  })
}

test "a quiet run prints only the heading and the summary" with scenarios {
  with_tool(() => {
    expect run_command("--pages 1 --assistants 1 --readers 0 --nodes 1 --quiet") == CommandResult {
      stdout: "1 page, 1 assistant, 0 readers, 1 node, seed 1\n"
        + "The chapter is finished, after 5 updates, 46 messages and 57 steps.\n"
        + "All 6 views passed the audit. Borrowed: 0. Most collects for one view: 2.\n",
    }
  })
}

test "a number that's out of range is refused" with scenarios {
  arguments = each("--pages 0", "--assistants 0", "--nodes 0", "--readers=-1", "--seed x")
  with_tool(() => {
    result = run_command(arguments)
    expect result.exit_code == 2 and result.stdout == "" and result.stderr.starts_with("glance: ")
  })
}
