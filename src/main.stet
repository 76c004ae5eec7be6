// Simulates a manga studio's desks and storage nodes, and prints each view with its justification.
import cli
import io
import ./audit { Audit, Violation }
import ./director
import ./pages { Chapter, Count }
import ./report
import ./script { Refusal, Script }
import ./settings { Faults, MessagePercent, Percent, Settings }
import ./studio { Studio }

// Simulates a manga studio, and prints each view of its desks with the reason to trust it.
data Options {
  pages: Count = 6,             // pages in the chapter
  assistants: Count = 3,        // assistants, who each own one record
  readers: u32 = 2,             // readers, who only look
  nodes: Count = 5,             // nodes that store the records
  seed: Int = 1,                // the same seed repeats a run
  loss: MessagePercent = 5,     // percent of messages that are lost
  repeats: MessagePercent = 5,  // percent of messages that arrive twice
  crashes: Percent = 20,        // percent of updates that set off a crash of a node or a desk
  dead_nodes: u32 = 0,          // nodes that fail for good
  script: cli.File?,            // follow the schedule in this file
  quiet: Bool,                  // print only the heading and the summary
}
  where dead_nodes <= nodes, "--dead-nodes is more than --nodes",
    script is none or dead_nodes == 0, "--dead-nodes can't be used with --script",
    studio_size(assistants, readers, nodes) <= 20_000_000,
    "the studio is too large: (assistants + readers) × nodes × (assistants + 10) must be at most 20,000,000"

Options is cli.Cli

// Memory grows with this, since each desk sends each node a message, which may hold a record for
// each assistant. The largest counts take it past 64 bits.
fn studio_size(assistants: Count, readers: u32, nodes: Count) -> i128 {
  claim never panics

  i128(assistants + readers) * nodes * (assistants + 10)
}

fn Options.settings(self) -> Settings {
  Settings {
    chapter: Chapter { pages: @pages, assistants: @assistants },
    readers: @readers,
    nodes: @nodes,
    seed: @seed,
    faults: Faults { loss: @loss, repeats: @repeats, crashes: @crashes, dead_nodes: @dead_nodes },
  }
}

fn read_script(settings: Settings, file: cli.File?) -> Script {
  path = file?.path() else return Script { plays: true }

  // Bytes that aren't UTF-8 do no harm in a comment, and anywhere else they spoil their line.
  script.parse(settings, io.read(path).utf8_lossy())
}

fn refuse(refusal: Refusal) -> u8 {
  io.print_error("glance: line {refusal.line}: {refusal.reason}")
  2
}

fn main() -> u8 {
  // No view that's printed loses a page, or has one that isn't in the chapter.
  claim before report.describe(chapter, _, event) {
    if event is :returned(glance) {
      chapter.lists_every_page(glance.view.desks())
        and chapter.lists_only_its_pages(glance.view.desks())
    }
  }

  // No options can get a studio built that's too large.
  claim before Studio.new(nodes, assistants, readers) {
    (assistants + readers) * nodes * (assistants + 10) <= 20_000_000
  }

  // No option or script can make a view break a rule, so no test of the command could check these.
  claim if Audit.observe failed _ { result == 1 }
  claim if director.run failed _ { result == 1 or result == 2 }
  claim director.run never failed or io.print_error called
  claim before report.closing(summary) { director.run returned summary }

  options = cli.read<Options>("glance") catch e { return cli.report(e) }
  settings = options.settings()
  schedule = read_script(settings, options.script) catch e {
    return match e {
      io.Error(unreadable) => io.report(2, "glance: {unreadable}")
      Refusal(refusal) => refuse(refusal)
    }
  }

  Console.print(report.heading(settings))
  summary = director.run(
    settings,
    schedule,
    (chapter, step, event) => {
      if not options.quiet and report.describe(chapter, step, event) is some(text) {
        Console.print(text)
      }
    },
    studio => {
      if not options.quiet { Console.print(report.state(settings.chapter, studio)) }
    },
  ) catch e {
    return match e {
      Refusal(refusal) => refuse(refusal)
      Violation(violation) => {
        io.print_error("glance: the last view breaks a rule: {violation.message}")
        1
      }
    }
  }

  Console.print(report.closing(summary))
  if summary.ending is :no_majority { 3 } else { 0 }
}
