// These tests run the real main on a simulated machine.
import server/scenarios { CommandResult, run_command }
import ./transcript

const lone_assistant = "--pages 1 --assistants 1 --readers 0 --nodes 1"
const no_faults = "--loss 0 --repeats 0 --crashes 0"

fn with_tool(scene: fn()) { scenarios.run(main, autostart: false, scene) }

test "a lone assistant's run begins with a view and an update" with scenarios {
  with_tool(() => {
    result = run_command("{lone_assistant} {no_faults}")
    expect result.exit_code == 0
    expect result.stdout.lines()[..7] == [
      "1 page, 1 assistant, 0 readers, 1 node, seed 1",
      "     7  Aki gets the view asked for at step 1",
      "          Aki at update 0: penciled 1",
      "          Collected (0) (0).",
      "          The last two match, so the desks stood this way at step 5.",
      "     8  Aki starts update 1: inked 1",
      "    10  Aki finishes update 1",
    ]
  })
}

test "every printed view lists every page, and the printed run bears out its reason"
    with scenarios {
  (pages, assistants) = each((1, 1), (2, 4), (6, 3), (7, 2), (11, 5))
  seed = each(1..=3)
  with_tool(() => {
    result = run_command("--pages {pages} --assistants {assistants} --crashes 50 --seed {seed}")
    views = transcript.check_views(result.stdout, pages, assistants)
    expect result.exit_code == 0 and result.stdout.contains("Views: {views}. ")
  })
}

test "a quiet run prints only the heading and the summary" with scenarios {
  with_tool(() => {
    expect run_command("{lone_assistant} {no_faults} --quiet") == CommandResult {
      stdout: "1 page, 1 assistant, 0 readers, 1 node, seed 1\n"
        + "The chapter is finished. Every view passed the audit.\n"
        + "Views: 6. Borrowed: 0. Most collects for one view: 2.\n"
        + "Updates: 5. Crashes: 0. Messages: 46. Steps: 57.\n",
    }
  })
}

// What a quiet run should print, if the simulator is given these settings.
fn quiet_output(settings: Settings) -> Text {
  "{report.heading(settings)}\n{report.closing(simulator.run(settings, (_, _) => {}))}\n"
}

test "each option reaches the simulator" with scenarios {
  expected = quiet_output(Settings {
    chapter: Chapter { pages: 4, assistants: 2 },
    readers: 3,
    nodes: 6,
    seed: 7,
    faults: Faults { loss: 10, repeats: 20, crashes: 50, dead_nodes: 1 },
  })

  with_tool(() => {
    studio = "--pages 4 --assistants 2 --readers 3 --nodes 6 --seed 7"
    faults = "--loss 10 --repeats 20 --crashes 50 --dead-nodes 1"
    expect run_command("{studio} {faults} --quiet") == CommandResult { stdout: expected }
  })
}

test "a run with no options has the usual studio, and a few faults" with scenarios {
  expected = quiet_output(Settings {
    chapter: Chapter { pages: 6, assistants: 3 },
    readers: 2,
    nodes: 5,
    seed: 1,
    faults: Faults { loss: 5, repeats: 5, crashes: 20 },
  })

  with_tool(() => {
    expect run_command("--quiet") == CommandResult { stdout: expected }
  })
}

test "--crashes 100 gives a crash for every update" with scenarios {
  with_tool(() => {
    expect run_command("--crashes 100 --pages 20 --quiet").stdout
      .contains("Updates: 100. Crashes: 100.")
  })
}

test "a run that loses its majority says so, and exits with 3" with scenarios {
  with_tool(() => {
    result = run_command("--dead-nodes 3")
    expect result.exit_code == 3 and result.stdout.contains("Work has stopped")
  })
}

test "a refusal says what's allowed" with scenarios {
  with_tool(() => {
    expect run_command("--nodes 0").stderr
      == "glance: --nodes must be 1 to 4294967295 (see --help)\n"
  })
}

test "a number that's out of range is refused" with scenarios {
  arguments = each(
    "--pages 0",
    "--assistants 0",
    "--nodes 0",
    "--readers=-1",
    "--seed x",
    "--loss 100",
    "--repeats 100",
    "--crashes 101",
    "--dead-nodes 6",
  )
  with_tool(() => {
    result = run_command(arguments)
    expect result.exit_code == 2 and result.stdout == "" and result.stderr.starts_with("glance: ")
  })
}
