// The limit on a studio's size.
import server/scenarios { CommandResult }
import /src/main { expect_script, run_script, run_tool }

with scenarios

const too_large = "glance: the studio is too large: (assistants + readers) × nodes × "
  + "(assistants + 10) must be at most 20,000,000 (see --help)\n"

test "a studio may be as large as the limit, and no larger" {
  options = "--assistants 10 --readers 90 --quiet"
  day = "Reader 90 asks\nReader 90 finishes"
  expect run_script("{options} --nodes 10000", day) == CommandResult {
    stdout: "6 pages, 10 assistants, 90 readers, 10,000 nodes, seed 1\n"
      + "The script is over. Every view passed the audit.\n"
      + "Views: 1. Borrowed: 0. Most collects for one view: 2.\n"
      + "Updates: 0. Crashes: 0. Messages: 45003. Steps: 30007.\n",
  }

  expect run_script("{options} --nodes 10001", day)
    == CommandResult { exit_code: 2, stderr: too_large }
}

test "a studio that's too large is refused before its script is read" {
  most = 4_294_967_295
  counts = each(
    "--assistants 20000",
    "--assistants 1 --readers 1818181 --nodes 1",
    "--assistants 1 --readers 0 --nodes 1818182",
    "--assistants 4468 --readers 0 --nodes 1",
    "--assistants {most}",
    "--readers {most}",
    "--nodes {most}",
    "--assistants {most} --readers {most} --nodes {most}",
    "--assistants 4294967286 --readers 10 --nodes 1",  // This comes to 2^64.
  )
  schedule = each("", " --script missing.txt")
  expect run_tool("{counts}{schedule}") == CommandResult { exit_code: 2, stderr: too_large }
}

test "any other wrong option comes before a studio's size" {
  wrong = each("--pages 0", "--loss 100", "--dead-nodes 6", "--dead-nodes 1 --script day.txt", "-x")
  expect run_tool("--assistants 20000 {wrong}") == run_tool(wrong)
}

test "a script with dead nodes is refused for those, though its studio is too large" {
  expect_script(
    "--assistants 20000 --dead-nodes 1",
    day: "Aki asks",
    refusal: "--dead-nodes can't be used with --script (see --help)",
  )
}

test "pages don't count toward a studio's size" {
  expect run_script("--pages 4294967295", "Aki asks").exit_code == 0
}
