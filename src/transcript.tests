// Reads a run's printed text, and checks it as a person could, with no help from the program.

// One view as it was printed.
data Printed {
  desk: Text,
  asked_at: Int,
  returned_at: Int,
  entries: List<Text>,  // Each is like "Aki at update 1: penciled 2; inked 1".
  collects: List<List<Int>>,
  reason: Text,
}

pub type Transcript {
  pages: Size,
  assistants: Size,
  views: List<Printed> = [],
  // For each entry that an update has given, the last view that its assistant got before it.
  stored: Map<Text, Printed> = Map(),
  given_up: Set<Text> = Set(),              // Each is like "Aki: update 2", until it starts again.
  finished: Set<Text> = Set(),              // Each is like "Aki finishes update 2".
  majorities: Map<Int, List<Int>> = Map(),  // What `show` gave as the majority's, by step.
}

fn numbers_in(text: Str) -> List<Int> {
  text.split_in(ascii_set(" -().,:")).filter_map(word => word.to_int())
}

fn around(text: Str, middle: Str) -> (Str, Str) {
  (start, some(end)) = text.cut_text(middle) else panic("`{middle}` isn't in `{text}`")
  (start, end)
}

fn version_in(entry: Str) -> Int { numbers_in(around(entry, " at update ").1)[0] }

// Checks every view in the output, and returns how many there were.
pub fn check_views(output: Str, pages: Size, assistants: Size) -> Size {
  var transcript = Transcript { pages, assistants }
  lines = output.lines().map(line => line.trim())
  for at, line in lines {
    if line.contains(" starts update ") { transcript.read_update(around(line, "  ").1) }
    if line.contains(" finishes update ") { transcript.finished.add(around(line, "  ").1) }
    if line.contains(" gives up ") { transcript.read_give_up(around(line, "  ").1) }
    if line.contains(" gets the view ") { transcript.read_view(lines[at..]) }
    if line.ends_with("The studio now") { transcript.read_state(lines[at..]) }
  }

  transcript.views.size
}

fn Transcript.read_update(edit self, line: Str) {
  (name, update) = around(line, " starts ")
  number = around(update, ":").0

  // A number is used again only to repeat an update that was given up.
  if @given_up.swap_remove("{name}: {number}") {
    expect @stored.has("{name} at {update}")
    return
  }

  expect not @stored.any((entry, _) => entry.starts_with("{name} at {number}:"))
  @stored["{name} at {update}"] = @views.last_where(view => view.desk == name) else panic("no view")
}

fn Transcript.read_give_up(edit self, line: Str) {
  (name, wait) = around(line, " gives up ")
  @given_up.add("{name}: {wait}")
}

fn Transcript.read_state(edit self, lines: [Str]) {
  end = lines.find_where(line => line.starts_with("A majority holds")) else panic("no majority")
  nodes = lines[1..end].map(line => numbers_in(around(line, " holds ").1))
  majority = numbers_in(lines[end])
  for assistant, version in majority {
    expect 2 * nodes.count(held => held[assistant] >= version) > nodes.size
    expect 2 * nodes.count(held => held[assistant] > version) <= nodes.size
  }

  @majorities[numbers_in(lines[0])[0]] = majority
}

fn Transcript.read_view(edit self, lines: [Str]) {
  (step, headline) = around(lines[0], "  ")
  (desk, asked_at) = around(headline, " gets the view asked for at step ")
  rest = lines[1 + @assistants..]
  reason_size = if rest[1].starts_with("The last two") { 1 } else { 2 }
  view = Printed {
    desk,
    asked_at: numbers_in(asked_at)[0],
    returned_at: numbers_in(step)[0],
    entries: lines[1..1 + @assistants].map(line => "{line}"),
    collects: rest[0].split_text(") (").map(collect => numbers_in(collect)),
    reason: rest[1..1 + reason_size].join(" "),
  }

  expect view.entries.all(entry => version_in(entry) == 0 or @stored.has(entry))
  expect not @given_up.has("{desk}: the view asked for at step {asked_at}")
  @check_pages(view)
  @check_instant(view)
  @check_collects(view)
  if reason_size == 1 { check_match(view) } else { @check_loan(view) }
  @views.push(view)
}

// Each page is listed once, or else twice while it's on its way from the inker to the toner.
fn Transcript.check_pages(self, view: Printed) {
  var stages = List.filled_by(@pages, _ => List<Text>())
  for entry in view.entries {
    for pile in around(entry, ": ").1.split_text("; ") {
      (stage, some(range)) = pile.cut_last(' ') else panic("`{pile}` isn't a pile")
      if pile == "no pages" { continue }
      ends = numbers_in(range)
      for page in ends[0]..=ends[ends.size - 1] { stages[page - 1].push(stage) }
    }
  }

  for listed in stages {
    expect listed.sorted().join(", ") is "penciled" | "inked" | "handed on" | "handed on, received"
      | "handed on, toned" | "received" | "toned"
  }
}

// If the studio was shown at the step when the desks stood this way, the view is the majority's.
fn Transcript.check_instant(self, view: Printed) {
  instant = numbers_in(around(view.reason, " stood this way ").1)[0]
  if @majorities.get(instant) is some(majority) {
    expect view.entries.map(entry => version_in(entry)) == majority
  }
}

// The desk stopped at the first collect that gave it a view, and for the reason that's printed.
fn Transcript.check_collects(self, view: Printed) {
  last = view.collects.size - 1
  for at in 1..last { expect @reason_to_stop(view, at) is none }
  expect @reason_to_stop(view, last) is some(reason) and view.reason.starts_with(reason)
}

// How the reason begins, if the request ends at this collect.
fn Transcript.reason_to_stop(self, view: Printed, at: Size) -> Text? {
  if view.collects[at] == view.collects[at - 1] { return "The last two match" }
  for column, found in view.collects[at] {
    name = around(view.entries[column], " at update ").0
    moves = found - view.collects[0][column]
    if moves >= 3 or (moves == 2 and @finished.has("{name} finishes update {found - 1}")) {
      return "{name} went from"
    }
  }

  none
}

fn check_match(view: Printed) {
  versions = view.entries.map(entry => version_in(entry))
  expect view.collects.last_items(2) == [copy versions, copy versions]
  expect view.asked_at < numbers_in(view.reason)[0] < view.returned_at
}

fn Transcript.check_loan(self, view: Printed) {
  (lender, loan) = around(view.reason, " went from ")
  [first, last, lent, started_at, finished_at, instant] = numbers_in(loan) else panic("{loan}")
  column =
    view.entries.find_where(entry => entry.starts_with("{lender} at ")) else panic("{lender}")
  expect first == view.collects[0][column] and last == view.collects[view.collects.size - 1][column]
  expect last >= first + 2 and lent == last

  stored = @stored.filter_map((entry, basis) => {
    if entry.starts_with("{lender} at update {lent}:") { basis.entries } else { none }
  })

  expect stored == [view.entries]

  // The desk that took it printed it as its own.
  taker = around(around(loan, ". ").1, " took it ").0
  own = @views.last_where(earlier => earlier.returned_at == finished_at) else panic("never taken")
  expect own.desk == taker and own.asked_at == started_at and own.entries == view.entries
  expect own.reason == "The last two match, so the desks stood this way at step {instant}."
  expect view.asked_at < started_at and finished_at < view.returned_at
}
