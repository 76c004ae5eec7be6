// These tests run the real main on a simulated machine.
import server/scenarios { CommandResult, run_command, write_file }
import ./transcript

const lone_assistant = "--pages 1 --assistants 1 --readers 0 --nodes 1"
const no_faults = "--loss 0 --repeats 0 --crashes 0"

fn with_tool(scene: fn()) { scenarios.run(main, autostart: false, scene) }

test "a lone assistant's run begins with a view and an update" with scenarios {
  with_tool(() => {
    result = run_command("{lone_assistant} {no_faults}")
    expect result.exit_code == 0
    expect result.stdout.lines()[..7] == [
      "1 page, 1 assistant, 0 readers, 1 node, seed 1",
      "     7  Aki gets the view asked for at step 1",
      "          Aki at update 0: penciled 1",
      "          Collected (0) (0).",
      "          The last two match, so the desks stood this way at step 5.",
      "     8  Aki starts update 1: inked 1",
      "    10  Aki finishes update 1",
    ]
  })
}

test "every printed view lists every page, and the printed run bears out its reason"
    with scenarios {
  (pages, assistants) = each((1, 1), (2, 4), (6, 3), (7, 2), (11, 5))
  seed = each(1..=3)
  with_tool(() => {
    result = run_command("--pages {pages} --assistants {assistants} --crashes 50 --seed {seed}")
    views = transcript.check_views(result.stdout, pages, assistants)
    expect result.exit_code == 0 and result.stdout.contains("Views: {views}. ")
  })
}

test "a quiet run prints only the heading and the summary" with scenarios {
  with_tool(() => {
    expect run_command("{lone_assistant} {no_faults} --quiet") == CommandResult {
      stdout: "1 page, 1 assistant, 0 readers, 1 node, seed 1\n"
        + "The chapter is finished. Every view passed the audit.\n"
        + "Views: 6. Borrowed: 0. Most collects for one view: 2.\n"
        + "Updates: 5. Crashes: 0. Messages: 46. Steps: 57.\n",
    }
  })
}

// What a quiet run should print, if the simulator is given these settings.
fn quiet_output(settings: Settings) -> Text {
  "{report.heading(settings)}\n{report.closing(simulator.run(settings, (_, _) => {}))}\n"
}

test "each option reaches the simulator" with scenarios {
  expected = quiet_output(Settings {
    chapter: Chapter { pages: 4, assistants: 2 },
    readers: 3,
    nodes: 6,
    seed: 7,
    faults: Faults { loss: 10, repeats: 20, crashes: 50, dead_nodes: 1 },
  })

  with_tool(() => {
    studio = "--pages 4 --assistants 2 --readers 3 --nodes 6 --seed 7"
    faults = "--loss 10 --repeats 20 --crashes 50 --dead-nodes 1"
    expect run_command("{studio} {faults} --quiet") == CommandResult { stdout: expected }
  })
}

test "a run with no options has the usual studio, and a few faults" with scenarios {
  expected = quiet_output(Settings {
    chapter: Chapter { pages: 6, assistants: 3 },
    readers: 2,
    nodes: 5,
    seed: 1,
    faults: Faults { loss: 5, repeats: 5, crashes: 20 },
  })

  with_tool(() => {
    expect run_command("--quiet") == CommandResult { stdout: expected }
  })
}

test "--crashes 100 gives a crash for every update" with scenarios {
  with_tool(() => {
    expect run_command("--crashes 100 --pages 20 --quiet").stdout
      .contains("Updates: 100. Crashes: 100.")
  })
}

test "a run that loses its majority says so, and exits with 3" with scenarios {
  with_tool(() => {
    result = run_command("--dead-nodes 3")
    expect result.exit_code == 3 and result.stdout.contains("Work has stopped")
  })
}

test "a refusal says what's allowed" with scenarios {
  with_tool(() => {
    expect run_command("--nodes 0").stderr
      == "glance: --nodes must be 1 to 4294967295 (see --help)\n"
  })
}

test "a number that's out of range is refused" with scenarios {
  arguments = each(
    "--pages 0",
    "--assistants 0",
    "--nodes 0",
    "--readers=-1",
    "--seed x",
    "--loss 100",
    "--repeats 100",
    "--crashes 101",
    "--dead-nodes 6",
  )
  with_tool(() => {
    result = run_command(arguments)
    expect result.exit_code == 2 and result.stdout == "" and result.stderr.starts_with("glance: ")
  })
}

fn run_script(options: Str, day: Str) -> CommandResult {
  write_file("day.txt", "{day}\n")
  run_command("{options} --script day.txt")
}

test "a line that can't happen stops the run, and leaves what was printed" with scenarios {
  day = """
    Aki asks
    Aki finishes
    Aki inks
    Node 3 crashes

    Aki reaches 1 2 3
    """
  printed = """
    1 page, 1 assistant, 0 readers, 3 nodes, seed 1
        13  Aki gets the view asked for at step 1
              Aki at update 0: penciled 1
              Collected (0) (0).
              The last two match, so the desks stood this way at step 9.
        14  Aki starts update 1: inked 1
        15  Node 3 crashes
    """

  with_tool(() => {
    result = run_script("--pages 1 --assistants 1 --readers 0 --nodes 3", day)
    expect result == CommandResult {
      exit_code: 2,
      stdout: "{printed}\n",
      stderr: "glance: line 6: Node 3 is down\n",
    }
  })
}

test "a script that names a missing desk prints nothing" with scenarios {
  day = """
    Aki asks
    Aki finishes
    Reader 3 asks
    """

  with_tool(() => {
    result = run_script("--pages 6 --assistants 3 --readers 2 --nodes 5", day)
    expect result == CommandResult {
      exit_code: 2,
      stderr: "glance: line 3: the studio has no desk called Reader 3\n",
    }
  })
}

test "a script may end with a desk waiting, and the fault options don't touch it" with scenarios {
  with_tool(() => {
    expect run_script("{lone_assistant} --loss 99 --repeats 99", "Aki asks\nAki reaches 1")
      == CommandResult {
        stdout: "1 page, 1 assistant, 0 readers, 1 node, seed 1\n"
          + "The script is over. Every view passed the audit.\n"
          + "Views: 0. Borrowed: 0. Most collects for one view: 0.\n"
          + "Updates: 0. Crashes: 0. Messages: 3. Steps: 3.\n",
      }
  })
}

test "a script that can't be read is refused" with scenarios {
  file = each("missing.txt", ".")
  with_tool(() => {
    result = run_command("--script {file}")
    expect result.exit_code == 2 and result.stdout == "" and result.stderr.starts_with("glance: ")
  })
}

test "a script can't have dead nodes" with scenarios {
  with_tool(() => {
    expect run_script("--dead-nodes 0", "").exit_code == 0
    expect run_script("--dead-nodes 1", "") == CommandResult {
      exit_code: 2,
      stderr: "glance: --dead-nodes can't be used with --script (see --help)\n",
    }
  })
}

test "only a comment may have bytes that aren't UTF-8" with scenarios {
  with_tool(() => {
    write_file("day.txt", concat(["Aki asks # caf", [0xe9], "\nAki asks", [0xe9]]))
    result = run_command("--script day.txt")
    expect result.exit_code == 2 and result.stdout == "" and result.stderr.contains("line 2: ")
  })
}
