// How a script's file is read, and what's refused before anything is printed.
import server/scenarios { CommandResult }
import /src/main { expect_script, lone_assistant, run_script, run_tool }

with scenarios

test "a script that can't be read is refused" {
  file = each("missing.txt", ".")
  result = run_tool("--script {file}")
  expect result.exit_code == 2 and result.stdout == "" and result.stderr.starts_with("glance: ")
}

test "only a comment may have bytes that aren't UTF-8" {
  result = run_script("", concat(["Aki asks # caf", [0xe9], "\nAki asks", [0xe9]]))
  expect result.exit_code == 2 and result.stdout == "" and result.stderr.contains("line 2: ")
}

test "a script whose lines end in CR alone is followed" {
  expect run_script("", "# day\rAki asks\rAki finishes\r").stdout.contains("Aki gets the view")
}

test "one script may mix its line endings, and each counts as one line" {
  printed = """
    1 page, 1 assistant, 0 readers, 1 node, seed 1
         7  Aki gets the view asked for at step 1
              Aki at update 0: penciled 1
              Collected (0) (0).
              The last two match, so the desks stood this way at step 5.
         8  Aki starts update 1: inked 1
    """

  day = "# day\rAki asks\r\nAki finishes # now\r\rAki inks\nAki tones\r"
  expect run_script(lone_assistant, day) == CommandResult {
    exit_code: 2,
    stdout: "{printed}\n",
    stderr: "glance: line 6: Aki is still waiting for the nodes\n",
  }
}

test "a script that names a missing desk prints nothing" {
  expect_script(
    "--pages 6 --assistants 3 --readers 2 --nodes 5",
    day: """
      Aki asks
      Aki finishes
      Reader 3 asks
      """,
    refusal: "line 3: the studio has no desk called Reader 3",
  )
}

test "a line that leaves out a reader's number isn't understood" {
  expect_script(
    "--nodes 3",
    day: "Reader 1 asks\nReader finishes on 1 2",
    refusal: `line 2: "Reader finishes on 1 2" isn't understood`,
  )
}

test "a line that isn't understood is refused for that, and not for a missing desk or node" {
  expect_script(
    "--pages 6 --assistants 3 --readers 2 --nodes 5",
    day: "Aki asks\nBob reaches 9 Reader x",
    refusal: `line 2: "Bob reaches 9 Reader x" isn't understood`,
  )
}

test "a play that isn't the last sentence is refused by its own line" {
  expect_script(
    "--pages 6 --assistants 3 --readers 2 --nodes 5",
    day: "\u{feff}Aki\tasks\nReader\t2  asks\nplay\n# more\nshow",
    refusal: "line 3: play has to be the last sentence, but line 5 comes after it",
  )
}
