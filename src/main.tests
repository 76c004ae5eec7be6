// These tests run the real main on a simulated machine.
import server/scenarios { CommandResult, run_command, write_file }
import ./transcript

with scenarios

pub const lone_assistant = "--pages 1 --assistants 1 --readers 0 --nodes 1"
const no_faults = "--loss 0 --repeats 0 --crashes 0"

// Each run gets a new machine, whose only file is day.txt, if that's given.
pub fn run_tool(arguments: Str, day: [u8]? = none) -> CommandResult {
  var result = CommandResult {}
  scenarios.run(main, autostart: false, () => {
    if day is some(contents) { write_file("day.txt", contents) }
    result = run_command(arguments)
  })

  result
}

pub fn run_script(options: Str, day: [u8]) -> CommandResult {
  run_tool("{options} --script day.txt", day)
}

// Checks all that a script prints, and how the command ends. `printed` lacks its last line's end.
pub fn expect_script(options: Str, day: Str, printed: Str = "", refusal: Str? = none) {
  stdout = if printed.is_empty() { "" } else { "{printed}\n" }
  expect run_script(options, "{day}\n") == match refusal {
    none => CommandResult { stdout }
    some(message) => CommandResult { exit_code: 2, stdout, stderr: "glance: {message}\n" }
  }
}

test "a lone assistant's run begins with a view and an update" {
  result = run_tool("{lone_assistant} {no_faults}")
  expect result.exit_code == 0
  expect result.stdout.lines()[..7] == [
    "1 page, 1 assistant, 0 readers, 1 node, seed 1",
    "     7  Aki gets the view asked for at step 1",
    "          Aki at update 0: penciled 1",
    "          Collected (0) (0).",
    "          The last two match, so the desks stood this way at step 5.",
    "     8  Aki starts update 1: inked 1",
    "    10  Aki finishes update 1",
  ]
}

test "every printed view lists every page, and the printed run bears out its reason" {
  (pages, assistants) = each((1, 1), (2, 4), (6, 3), (7, 2), (11, 5))
  seed = each(1..=3)
  result = run_tool("--pages {pages} --assistants {assistants} --crashes 50 --seed {seed}")
  views = transcript.check_views(result.stdout, pages, assistants)
  expect result.exit_code == 0 and result.stdout.contains("Views: {views}. ")
}

test "a quiet run prints only the heading and the summary" {
  expect run_tool("{lone_assistant} {no_faults} --quiet") == CommandResult {
    stdout: "1 page, 1 assistant, 0 readers, 1 node, seed 1\n"
      + "The chapter is finished. Every view passed the audit.\n"
      + "Views: 6. Borrowed: 0. Most collects for one view: 2.\n"
      + "Updates: 5. Crashes: 0. Messages: 46. Steps: 57.\n",
  }
}

test "a run that loses its majority says so, and exits with 3" {
  result = run_tool("--dead-nodes 3")
  expect result.exit_code == 3 and result.stdout.contains("Work has stopped")
}

test "a line that can't happen stops the run, and leaves what was printed" {
  expect_script(
    "--pages 1 --assistants 1 --readers 0 --nodes 3",
    day: """
      Aki asks
      Aki finishes
      Aki inks
      Node 3 crashes

      Aki reaches 1 2 3
      """,
    printed: """
      1 page, 1 assistant, 0 readers, 3 nodes, seed 1
          13  Aki gets the view asked for at step 1
                Aki at update 0: penciled 1
                Collected (0) (0).
                The last two match, so the desks stood this way at step 9.
          14  Aki starts update 1: inked 1
          15  Node 3 crashes
      """,
    refusal: "line 6: Node 3 is down",
  )
}

test "a script that names a missing desk prints nothing" {
  expect_script(
    "--pages 6 --assistants 3 --readers 2 --nodes 5",
    day: """
      Aki asks
      Aki finishes
      Reader 3 asks
      """,
    refusal: "line 3: the studio has no desk called Reader 3",
  )
}

test "a script may end with a desk waiting, and the fault options don't touch it" {
  expect_script(
    "{lone_assistant} --loss 99 --repeats 99",
    day: "Aki asks\nAki reaches 1",
    printed: """
      1 page, 1 assistant, 0 readers, 1 node, seed 1
      The script is over. Every view passed the audit.
      Views: 0. Borrowed: 0. Most collects for one view: 0.
      Updates: 0. Crashes: 0. Messages: 3. Steps: 3.
      """,
  )
}

test "a script that can't be read is refused" {
  file = each("missing.txt", ".")
  result = run_tool("--script {file}")
  expect result.exit_code == 2 and result.stdout == "" and result.stderr.starts_with("glance: ")
}

test "only a comment may have bytes that aren't UTF-8" {
  result = run_script("", concat(["Aki asks # caf", [0xe9], "\nAki asks", [0xe9]]))
  expect result.exit_code == 2 and result.stdout == "" and result.stderr.contains("line 2: ")
}

test "an update reaches one node, its writer crashes, and two readers ask different nodes" {
  expect_script(
    "--pages 2 --assistants 2 --readers 2 --nodes 3",
    day: """
      # An update reaches one node, and its writer crashes.
      Aki asks
      Aki finishes
      Aki inks
      Aki sends to 1
      Aki crashes
      show

      Reader 1 asks
      Reader 1 finishes on 2 3   # misses it
      Reader 2 asks
      Reader 2 finishes on 1 2   # finds it
      Reader 1 asks
      Reader 1 finishes on 3 2   # can't miss it now
      Aki restarts
      Aki  reaches  1 2 3
      show
      """,
    printed: """
      2 pages, 2 assistants, 2 readers, 3 nodes, seed 1
          13  Aki gets the view asked for at step 1
                Aki at update 0: penciled 1
                Ben at update 0: penciled 2
                Collected (0 0) (0 0).
                The last two match, so the desks stood this way at step 9.
          14  Aki starts update 1: inked 1
          16  Aki's desk crashes
          16  The studio now
                Node 1 holds (1 0).
                Node 2 holds (0 0).
                Node 3 holds (0 0).
                A majority holds (0 0).
                Aki is down, with update 1 unfinished.
          29  Reader 1 gets the view asked for at step 17
                Aki at update 0: penciled 1
                Ben at update 0: penciled 2
                Collected (0 0) (0 0).
                The last two match, so the desks stood this way at step 25.
          42  Reader 2 gets the view asked for at step 30
                Aki at update 1: inked 1
                Ben at update 0: penciled 2
                Collected (1 0) (1 0).
                The last two match, so the desks stood this way at step 38.
          55  Reader 1 gets the view asked for at step 43
                Aki at update 1: inked 1
                Ben at update 0: penciled 2
                Collected (1 0) (1 0).
                The last two match, so the desks stood this way at step 51.
          56  Aki's desk restarts
          60  Aki finishes update 1
          62  The studio now
                Node 1 holds (1 0).
                Node 2 holds (1 0).
                Node 3 holds (1 0).
                A majority holds (1 0).
      The script is over. Every view passed the audit.
      Views: 4. Borrowed: 0. Most collects for one view: 2.
      Updates: 1. Crashes: 1. Messages: 70. Steps: 62.
      """,
  )
}

test "replies from before a crash are heard, and count for nothing" {
  expect_script(
    "--pages 1 --assistants 1 --readers 1 --nodes 4",
    day: """
      show
      Reader 1 asks
      Reader 1 sends to 1 2 3
      Reader 1 crashes
      Node 1 crashes
      show
      Reader 1 restarts
      Reader 1 asks
      Reader 1 sends to 2
      Reader 1 hears from 1 2 3   # all from before the crash
      show
      Reader 1 finishes           # only 3 and 4 are left to reach
      Aki asks
      Aki reaches 4 3 2
      Aki finishes on 4 1 2
      show
      Reader 1 hears from 2
      Reader 1 finishes
      """,
    printed: """
      1 page, 1 assistant, 1 reader, 4 nodes, seed 1
           0  The studio now
                Node 1 holds (0).
                Node 2 holds (0).
                Node 3 holds (0).
                Node 4 holds (0).
                A majority holds (0).
           5  Reader 1's desk crashes
           6  Node 1 crashes
           6  The studio now
                Node 1 holds (0), and is down.
                Node 2 holds (0).
                Node 3 holds (0).
                Node 4 holds (0).
                A majority holds (0).
                Reader 1 is down.
           7  Reader 1's desk restarts
          12  The studio now
                Node 1 holds (0), and is down.
                Node 2 holds (0).
                Node 3 holds (0).
                Node 4 holds (0).
                A majority holds (0).
                Reader 1 is collecting, and has heard from no node.
          27  The studio now
                Node 1 holds (0), and is down.
                Node 2 holds (0).
                Node 3 holds (0).
                Node 4 holds (0).
                A majority holds (0).
                Aki is writing back, and has heard from 2 4.
                Reader 1 is collecting, and has heard from 3 4.
          40  Reader 1 gets the view asked for at step 8
                Aki at update 0: penciled 1
                Collected (0) (0).
                The last two match, so the desks stood this way at step 34.
      The script is over. Every view passed the audit.
      Views: 1. Borrowed: 0. Most collects for one view: 2.
      Updates: 0. Crashes: 2. Messages: 41. Steps: 40.
      """,
  )
}

test "a quiet script takes a page through every chore, and hides `show`" {
  expect_script(
    "--pages 1 --assistants 9 --readers 0 --nodes 3 --quiet",
    day: """
      Aki asks
      Aki finishes
      Aki inks
      Aki finishes
      Aki asks
      Aki finishes
      Aki hands on
      Aki finishes
      Ben asks
      Ben finishes
      Ben receives
      Ben finishes
      Aki asks
      Aki finishes
      Aki strikes off
      Aki finishes
      Ben asks
      Ben finishes
      Ben tones
      Ben finishes
      show
      Assistant 9 asks
      Assistant 9 finishes
      """,
    printed: """
      1 page, 9 assistants, 0 readers, 3 nodes, seed 1
      The script is over. Every view passed the audit.
      Views: 6. Borrowed: 0. Most collects for one view: 2.
      Updates: 5. Crashes: 0. Messages: 115. Steps: 103.
      """,
  )
}

test "an assistant can only do what their own view allows" {
  expect_script(
    "--pages 1 --assistants 2 --readers 0 --nodes 1",
    day: """
      Aki asks
      Aki finishes
      Aki inks
      Aki finishes
      Aki asks
      Aki finishes
      Aki hands on
      Aki finishes
      Aki asks
      Aki finishes
      Ben asks
      Ben finishes
      Ben receives
      Ben finishes
      # Aki's view is from before Ben had the page.
      Aki strikes off
      show
      """,
    printed: """
      1 page, 2 assistants, 0 readers, 1 node, seed 1
           7  Aki gets the view asked for at step 1
                Aki at update 0: penciled 1
                Ben at update 0: no pages
                Collected (0 0) (0 0).
                The last two match, so the desks stood this way at step 5.
           8  Aki starts update 1: inked 1
          10  Aki finishes update 1
          17  Aki gets the view asked for at step 11
                Aki at update 1: inked 1
                Ben at update 0: no pages
                Collected (1 0) (1 0).
                The last two match, so the desks stood this way at step 15.
          18  Aki starts update 2: handed on 1
          20  Aki finishes update 2
          27  Aki gets the view asked for at step 21
                Aki at update 2: handed on 1
                Ben at update 0: no pages
                Collected (2 0) (2 0).
                The last two match, so the desks stood this way at step 25.
          34  Ben gets the view asked for at step 28
                Aki at update 2: handed on 1
                Ben at update 0: no pages
                Collected (2 0) (2 0).
                The last two match, so the desks stood this way at step 32.
          35  Ben starts update 1: received 1
          37  Ben finishes update 1
      """,
    refusal: "line 16: Aki's view shows no page that its toner has received, ready to strike off",
  )
}

test "play follows the seed and the fault options" {
  expect_script(
    "--pages 6 --assistants 3 --readers 2 --nodes 5 --seed 7 --loss 30 --crashes 80 --quiet",
    day: """
      # Nothing of my own.
      play
      """,
    printed: """
      6 pages, 3 assistants, 2 readers, 5 nodes, seed 7
      The chapter is finished. Every view passed the audit.
      Views: 54. Borrowed: 13. Most collects for one view: 5.
      Updates: 30. Crashes: 25. Messages: 3578. Steps: 4057.
      """,
  )
}

test "play alone gives the same run as no script" {
  options = "--pages 2 --seed {each(1..=3)} --loss 20 --crashes 60"
  expect run_script(options, "play") == run_tool(options)
}

test "a script whose lines end in CR alone is followed" {
  expect run_script("", "# day\rAki asks\rAki finishes\r").stdout.contains("Aki gets the view")
}

test "one script may mix its line endings, and each counts as one line" {
  printed = """
    1 page, 1 assistant, 0 readers, 1 node, seed 1
         7  Aki gets the view asked for at step 1
              Aki at update 0: penciled 1
              Collected (0) (0).
              The last two match, so the desks stood this way at step 5.
         8  Aki starts update 1: inked 1
    """

  day = "# day\rAki asks\r\nAki finishes # now\r\rAki inks\nAki tones\r"
  expect run_script(lone_assistant, day) == CommandResult {
    exit_code: 2,
    stdout: "{printed}\n",
    stderr: "glance: line 6: Aki is still waiting for the nodes\n",
  }
}

test "a line that leaves out a reader's number isn't understood" {
  expect_script(
    "--nodes 3",
    day: "Reader 1 asks\nReader finishes on 1 2",
    refusal: `line 2: "Reader finishes on 1 2" isn't understood`,
  )
}
