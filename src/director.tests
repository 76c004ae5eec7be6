import random
import ./pages { Chapter }
import ./report
import ./runs { events_of, script_of }
import ./settings { Faults }
import ./transcript

const small = Settings {
  chapter: Chapter { pages: 2, assistants: 2 },
  readers: 1,
  nodes: 3,
  seed: 1,
}

fn summary_of(text: Str, settings: Settings = small) -> Summary {
  run(settings, script_of(settings, text), (_, _, _) => {}, _ => {})
}

// Follows these lines, and reports nothing.
fn Director.follow_all(edit self, text: Str, settings: Settings = small) {
  for line in script_of(settings, text).lines {
    @follow(line.sentence, (_, _, _) => {}, _ => {})
  }
}

const viewed = "Aki asks; Aki finishes"

// Aki's next update may be to receive Ben's page, or to ink.
const has_a_choice = "Ben asks; Ben finishes; Ben inks; Ben finishes; "
  + "Ben asks; Ben finishes; Ben hands on; Ben finishes; {viewed}"

test "nothing happens unless a line says so" {
  expect summary_of("") == Summary { ending: :script_over }
  expect summary_of("Aki asks") == Summary { ending: :script_over, steps: 1, messages: 3 }
}

test "a line that can't happen says why, and none of it happens" {
  (before, line, reason) = each(
    ("Aki asks", "Aki asks", "Aki is still waiting for the nodes"),
    ("Aki crashes", "Aki asks", "Aki's desk is down"),
    ("", "Aki inks", "Aki needs a fresh view before starting an update"),
    ("{viewed}; Aki asks", "Aki inks", "Aki is still waiting for the nodes"),
    ("{viewed}; Aki inks", "Aki hands on", "Aki is still waiting for the nodes"),
    (
      "{viewed}; Aki inks; Aki finishes",
      "Aki hands on",
      "Aki needs a fresh view before starting an update",
    ),
    ("{viewed}; Aki crashes", "Aki inks", "Aki's desk is down"),
    (
      "{viewed}; Aki crashes; Aki restarts",
      "Aki inks",
      "Aki needs a fresh view before starting an update",
    ),
    (
      "{viewed}; Aki inks; Aki finishes; {viewed}",
      "Aki inks",
      "Aki's view shows no page that's penciled and ready to ink",
    ),
    (viewed, "Aki hands on", "Aki's view shows no page that's inked and ready to hand on"),
    (viewed, "Aki receives", "Aki's view shows no page that's handed on and ready to receive"),
    (
      viewed,
      "Aki strikes off",
      "Aki's view shows no page that its toner has received, ready to strike off",
    ),
    (viewed, "Aki tones", "Aki's view shows no page that's received and ready to tone"),
    (
      "Reader 1 asks; Reader 1 finishes",
      "Reader 1 inks",
      "Reader 1 isn't an assistant, and has no chores",
    ),
    ("", "Aki gives up", "Aki isn't waiting for the nodes"),
    (viewed, "Aki gives up", "Aki isn't waiting for the nodes"),
    ("{viewed}; Aki inks; Aki crashes", "Aki gives up", "Aki's desk is down"),
    ("Aki asks; Aki gives up", "Aki finishes", "Aki isn't waiting for the nodes"),
    (
      "{viewed}; Aki inks; Aki gives up",
      "Aki inks",
      "Aki needs a fresh view before starting an update",
    ),
    (
      "{has_a_choice}; Aki receives; Aki sends to 3; Aki gives up; {viewed}",
      "Aki inks",
      "Aki gave up update 1, which may still turn up, "
        + "and has to repeat it or get a view that shows it",
    ),
    ("Node 2 crashes", "Node 2 crashes", "Node 2 is down"),
    ("Aki crashes", "Aki crashes", "Aki's desk is down"),
    ("", "Node 2 restarts", "Node 2 isn't down"),
    ("", "Aki restarts", "Aki's desk isn't down"),
    (viewed, "Aki reaches 3", "Aki isn't waiting for the nodes"),
    (viewed, "Aki finishes", "Aki isn't waiting for the nodes"),
    ("Aki asks; Aki crashes", "Aki sends to 1", "Aki's desk is down"),
    ("Aki asks; Aki crashes", "Aki finishes", "Aki's desk is down"),
    ("Aki asks; Node 3 crashes", "Aki reaches 1 2 3", "Node 3 is down"),
    ("Aki asks; Node 3 crashes", "Aki sends to 1 3", "Node 3 is down"),
    ("Aki asks", "Aki reaches 1 2 1", "Node 1 can get Aki's request only once"),
    ("Aki asks; Aki sends to 2", "Aki reaches 1 2", "Node 2 can get Aki's request only once"),
    ("Aki asks; Aki reaches 2", "Aki sends to 1 2", "Node 2 can get Aki's request only once"),
    ("Aki asks; Aki reaches 1", "Aki hears from 1", "Node 1 has no reply left for Aki to hear"),
    ("Aki asks; Aki sends to 1", "Aki hears from 1 2", "Node 2 has no reply left for Aki to hear"),
    ("Aki asks; Aki sends to 1", "Aki hears from 1 1", "Node 1 has no reply left for Aki to hear"),
    ("Aki asks; Aki sends to 1", "Ben hears from 1", "Node 1 has no reply left for Ben to hear"),
  )
  var director = Director { session: Session(small), line: 7 }
  director.follow_all(before)

  steps = director.session.studio.now
  expect director.follow_all(line) fails Refusal { line: 7, reason }
  expect director.session.studio.now == steps
}

test "a node that's listed after the majority gets the old request, and may then get the new one" {
  summary = summary_of("Aki asks; Aki reaches 1 2 3; Aki reaches 3 1; Aki reaches 1 2")
  expect (summary.views, summary.steps) == (1, 15)
}

test "a request waits for a node that's down" {
  expect summary_of("Node 1 crashes; Aki asks; Node 1 restarts; Aki finishes on 1 2").views == 1
}

test "an update that's resumed after a crash is a new request" {
  resumed = "{viewed}; Aki inks; Aki sends to 1 2; Aki crashes; Aki restarts"
  expect summary_of("{resumed}; Aki hears from 1 2").updates == 0
  expect summary_of("{resumed}; Aki reaches 1 2").updates == 1
}

test "held replies are heard oldest first, and reaching a node leaves them held" {
  held =
    "{viewed}; Aki inks; Aki sends to 1; Aki crashes; Aki restarts; Aki sends to 1; Aki reaches 2"
  expect summary_of("{held}; Aki hears from 1").updates == 0
  expect summary_of("{held}; Aki hears from 1 1").updates == 1
  expect summary_of("Aki asks; Aki sends to 1; Aki finishes on 2 3 1; Aki hears from 1").steps == 15
}

test "a held reply arrives whoever has crashed since" {
  sent = "{viewed}; Aki inks; Aki sends to 1 2"
  expect summary_of("{sent}; Node 1 crashes; Aki hears from 1 2").updates == 1

  summary = summary_of("{sent}; Aki crashes; Aki hears from 1 2")
  expect (summary.updates, summary.steps) == (0, 19)
}

test "a desk finishes on the first nodes that it can, afresh for each request" {
  start = "Aki asks; Aki sends to 3"
  expect events_of(small, "{start}; Aki finishes on 3 3 2 1")
    == events_of(small, "{start}; Aki reaches 2 1; Aki reaches 3 2; Aki reaches 3 2")
  expect events_of(small, "{start}; Aki finishes on 3 3 2 1; Aki hears from 3").size == 2
}

test "a desk that runs out of nodes stays waiting" {
  stuck = "Node 1 crashes; Aki asks; Aki finishes on 1 2; Aki finishes on 2 1"
  expect (summary_of(stuck).views, summary_of(stuck).steps) == (0, 4)
  expect summary_of("{stuck}; Aki finishes").views == 1
}

test "play restarts whatever is down, and the steps and counts carry on" {
  start = "{viewed}; Aki inks; Aki sends to 1; Reader 1 asks; Reader 1 sends to 2 3"
  crashes = "Aki crashes; Ben crashes; Node 1 crashes; Node 2 crashes; Node 3 crashes"
  (before, events) =
    (events_of(small, "{start}; {crashes}"), events_of(small, "{start}; {crashes}; play"))
  expect events[..before.size] == before and events[before.size].0 > before[before.size - 1].0
  expect events.count(((_, event)) => event is :restarted(_)) == 5

  summary = summary_of("{start}; {crashes}; play")
  expect (summary.ending, summary.updates, summary.crashes) == (:finished, 10, 5)
  expect summary.views == events.count(((_, event)) => event is :returned(_))
}

test "once a view shows a given-up update, any chore may follow it" {
  given_up = "{has_a_choice}; Aki receives; Aki sends to 3; Aki gives up"
  events = events_of(small, "{given_up}; Aki asks; Aki finishes on 3 1; Aki inks; Aki finishes")
  expect events.last() is some((_, :finished(record)))
    and record.entry.version == 2
    and record.entry.progress == Progress { inked: 1, received: 1 }
}

test "play finishes the chapter, however far a given-up update had got" {
  sent = each("", "Aki sends to 3", "Aki sends to 1 3")
  since = each("", viewed, "Aki crashes", "Aki asks; Aki gives up")
  text = "{has_a_choice}; Aki receives; {sent}; Aki gives up; {since}; play"
  settings = Settings { ..small, seed: each(1..=3), faults: Faults { loss: each(0, 60) } }
  expect summary_of(text, settings).ending is :finished
}

const chores: List<Text> = ["inks", "hands on", "receives", "strikes off", "tones"]

// A line for this desk, which may well be one that can't happen. A short one takes a single step.
fn draw_line(edit rng: random.Rng, settings: Settings, name: Str, is_short: Bool) -> Text {
  count = if is_short { 1 } else { rng.between(1, 3) }
  nodes = List.filled_by(count, _ => "{rng.between(1, settings.nodes)}").join(" ")
  match rng.below(100) {
    0 => "{name} crashes"
    1 => "Node {rng.between(1, settings.nodes)} crashes"
    2..=5 => "{name} restarts"
    6..=10 => "Node {rng.between(1, settings.nodes)} restarts"
    11..=15 => "{name} asks"
    16..=45 => "{name} {chores[rng.below(chores.size)]}"
    46..=55 if not is_short => "{name} reaches {nodes}"
    56..=65 if not is_short => "{name} finishes on {nodes}"
    else => if rng.below(2) == 0 { "{name} sends to {nodes}" } else { "{name} hears from {nodes}" }
  }
}

// One desk at a time gets a run of lines, so that the others are left in the middle of their work.
// A line that can't happen is left out, and each of the rest is followed by `show`.
fn draw_script(edit rng: random.Rng, settings: Settings, is_short: Bool, gives_up: Bool) -> Text {
  var director = Director { session: Session(settings) }, text = ""
  for _ in 0..rng.below(40) {
    desk = rng.below(director.session.studio.desks.size)
    name = director.name(desk)
    for _ in 0..rng.below(150) {
      // Updates are short, and giving them up is the riskier, so it's drawn more often.
      odds = if director.session.studio.desks[desk].task is :writing(_) { 4 } else { 200 }
      line = if gives_up and rng.below(odds) == 0 {
        "{name} gives up"
      } else {
        draw_line(edit rng, settings, name, is_short)
      }

      steps = director.session.studio.now
      director.follow_all(line, settings) catch Refusal(_) {
        expect director.session.studio.now == steps
        continue
      }

      expect not is_short or director.session.studio.now == steps + 1
      text.add("{line}\nshow\n")
    }
  }

  text
}

// The audit fails the run if any view breaks a rule. With short lines, every step is shown.
test "any script gives true views, and play then finishes the chapter" (
  seed: u32,
  is_short: Bool,
  gives_up: Bool,
) {
  var rng = random.new(seed), output = List<Text>()
  chapter = Chapter { pages: rng.between(1, 4), assistants: rng.between(1, 3) }
  faults = Faults { loss: rng.below(30), repeats: rng.below(30), crashes: rng.below(101) }
  settings = Settings { chapter, readers: rng.below(3), nodes: rng.between(1, 4), seed, faults }
  schedule = script.parse(settings, draw_script(edit rng, settings, is_short, gives_up) + "play")
  var shown = List<Text>(), unfinished = 0
  summary = run(
    settings,
    schedule,
    (_, step, event) => {
      if report.describe(chapter, step, event) is some(text) { output.push(text) }
      if event is :gave_up(_, :update(_)) { unfinished += 1 }
      if event is :repeated(_) { unfinished -= 1 }
    },
    now => shown.push(report.state(chapter, now)),
  )

  expect summary.ending is :finished and summary.updates == 5 * chapter.pages - unfinished
  expect transcript.check_views((shown + output).join("\n"), chapter.pages, chapter.assistants)
    == summary.views
}

// The lines that this desk might try next. A reader takes one round, and so is slow. An assistant
// takes a view and starts an update, which is as likely as not to be given up on its way.
fn draw_turn(edit rng: random.Rng, name: Str, is_reader: Bool) -> List<Text> {
  pair = rng.sample(["1", "2", "3"], 2).join(" ")
  if is_reader { return ["{name} asks", "{name} reaches {pair}"] }
  var lines: List<Text> = ["{name} asks", "{name} finishes on {pair}", "{name} inks"]
  if rng.below(4) > 0 { lines.push("{name} sends to {rng.between(1, 3)}") }
  if rng.below(2) == 0 { lines.push("{name} gives up") }
  if rng.below(4) == 0 { lines.append(["{name} crashes", "{name} restarts"]) }
  lines + ["{name} finishes"]
}

// The scripts above seldom have a reader find an update that follows a given-up one.
test "slow readers borrow just when the rule says, from assistants who often give up" (seed: u32) {
  var rng = random.new(seed), output = List<Text>()
  chapter = Chapter { pages: 100, assistants: rng.between(1, 3) }
  settings = Settings { ..small, chapter, readers: 2 }
  var director = Director { session: Session(settings) }
  for _ in 0..100 {
    desk = rng.below(director.session.studio.desks.size)
    turn = draw_turn(edit rng, director.name(desk), desk >= chapter.assistants)
    for line in script.parse(settings, turn.join("\n")).lines {
      director.follow(
        line.sentence,
        (_, step, event) => if report.describe(chapter, step, event) is some(text) {
          output.push(text)
        },
        _ => {},
      ) catch Refusal(_) {}
    }
  }

  expect transcript.check_views(output.join("\n"), chapter.pages, chapter.assistants) > 0
}

test "a script stops just after the first view that breaks a rule" {
  var director = Director { session: Session(small) }, views = 0
  director.follow_all(viewed)

  // No sentence could strike off a page that nobody has received.
  director.step(:publish(0, Progress { inked: 1, handed_on: 1, struck_off: 1 }), (_, _, _) => {})
  director.follow_all("Aki finishes; Ben asks")

  expect director.follow(:finish(1, none), (_, _, _) => { views += 1 }, _ => {}) fails :lost_page
  expect views == 1
}
