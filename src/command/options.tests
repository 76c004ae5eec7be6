// What the options do, and which of them are refused.
import server/scenarios { CommandResult }
import /src/main { run_script, run_tool }
import /src/pages { Chapter }
import /src/report
import /src/session { Session }
import /src/settings { Faults, Settings }
import /src/simulator

with scenarios

// What a quiet run should print, if the simulator is given these settings.
fn quiet_output(settings: Settings) -> Text {
  summary = simulator.play(settings, Session(settings), (_, _, _) => {})
  "{report.heading(settings)}\n{report.closing(summary)}\n"
}

test "each option reaches the simulator" {
  expected = quiet_output(Settings {
    chapter: Chapter { pages: 4, assistants: 2 },
    readers: 3,
    nodes: 6,
    seed: 7,
    faults: Faults { loss: 10, repeats: 20, crashes: 50, dead_nodes: 1 },
  })

  studio = "--pages 4 --assistants 2 --readers 3 --nodes 6 --seed 7"
  faults = "--loss 10 --repeats 20 --crashes 50 --dead-nodes 1"
  expect run_tool("{studio} {faults} --quiet") == CommandResult { stdout: expected }
}

test "a run with no options has the usual studio, and a few faults" {
  expected = quiet_output(Settings {
    chapter: Chapter { pages: 6, assistants: 3 },
    readers: 2,
    nodes: 5,
    seed: 1,
    faults: Faults { loss: 5, repeats: 5, crashes: 20 },
  })

  expect run_tool("--quiet") == CommandResult { stdout: expected }
}

test "--crashes 100 gives a crash for every update" {
  expect run_tool("--crashes 100 --pages 20 --quiet").stdout.contains("Updates: 100. Crashes: 100.")
}

test "a refusal says what's allowed" {
  expect run_tool("--nodes 0").stderr == "glance: --nodes must be 1 to 4294967295 (see --help)\n"
}

test "a number that's out of range is refused" {
  arguments = each(
    "--pages 0",
    "--assistants 0",
    "--nodes 0",
    "--readers=-1",
    "--seed x",
    "--loss 100",
    "--repeats 100",
    "--crashes 101",
    "--dead-nodes 6",
  )
  result = run_tool(arguments)
  expect result.exit_code == 2 and result.stdout == "" and result.stderr.starts_with("glance: ")
}

test "a script can't have dead nodes" {
  expect run_script("--dead-nodes 0", "").exit_code == 0
  expect run_script("--dead-nodes 1", "") == CommandResult {
    exit_code: 2,
    stderr: "glance: --dead-nodes can't be used with --script (see --help)\n",
  }
}
