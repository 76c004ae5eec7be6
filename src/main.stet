// Simulates a manga studio's desks and storage nodes, and prints each view with its justification.
import cli
import io
import ./pages { Chapter, Count }
import ./report
import ./simulator { Settings }

// Simulates a manga studio, and prints each view of its desks with the reason to trust it.
data Options {
  pages: Count = 6,       // pages in the chapter
  assistants: Count = 3,  // assistants, who each own one record
  readers: u32 = 2,       // readers, who only look
  nodes: Count = 5,       // nodes that store the records
  seed: Int = 1,          // the same seed repeats a run
  quiet: Bool,            // print only the heading and the summary
}

Options is cli.Cli

fn Options.settings(self) -> Settings {
  Settings {
    chapter: Chapter { pages: @pages, assistants: @assistants },
    readers: @readers,
    nodes: @nodes,
    seed: @seed,
  }
}

fn main() -> u8 {
  options = cli.read<Options>("glance") catch e { return cli.report(e) }
  settings = options.settings()
  Console.print(report.heading(settings))

  summary = simulator.run(settings, (step, event) => {
    if not options.quiet and report.describe(settings.chapter, step, event) is some(text) {
      Console.print(text)
    }
  }) catch violation {
    io.print_error("glance: the last view breaks a rule: {violation.message}")
    return 1
  }

  Console.print(report.closing(summary))
  0
}
