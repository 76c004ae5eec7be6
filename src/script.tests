import ./pages { Chapter }

const large = Settings {
  chapter: Chapter { pages: 1, assistants: 9 },
  readers: 2,
  nodes: 3,
  seed: 1,
}

fn sentence_of(text: Str) -> Sentence { parse(large, text).lines[0].sentence }

test "each sentence is understood" {
  expect sentence_of("Aki asks") == :ask(0)
  expect sentence_of("Ben inks") == :start(1, :ink)
  expect sentence_of("Chie hands on") == :start(2, :hand_on)
  expect sentence_of("Dai receives") == :start(3, :receive)
  expect sentence_of("Hana strikes off") == :start(7, :strike_off)
  expect sentence_of("Assistant 9 tones") == :start(8, :tone)
  expect sentence_of("Aki gives up") == :give_up(0)
  expect sentence_of("Reader 2 gives up") == :give_up(10)
  expect sentence_of("Reader 1 crashes") == :crash(:desk(9))
  expect sentence_of("Reader 2 restarts") == :restart(:desk(10))
  expect sentence_of("Node 1 crashes") == :crash(:node(0))
  expect sentence_of("Node 3 restarts") == :restart(:node(2))
  expect sentence_of("Aki reaches 3 1") == :reach(0, [2, 0])
  expect sentence_of("Reader 1 sends to 2") == :send(9, [1])
  expect sentence_of("Aki hears from 1 1") == :hear(0, [0, 0])
  expect sentence_of("Aki finishes on 2 3") == :finish(0, [1, 2])
  expect sentence_of("Aki finishes") == :finish(0, none)
  expect sentence_of("show") == :show
}

test "blank lines, extra spaces and comments are ignored, but every line is counted" {
  text = "\u{feff}# A day\r\n\r\n  Reader \t 1  asks# now # or later\r\n \nAki asks\r\nBen asks"
  expect parse(large, text).lines == [
    Line { number: 3, sentence: :ask(9) },
    Line { number: 5, sentence: :ask(0) },
    Line { number: 6, sentence: :ask(1) },
  ]
  expect parse(large, "") == Script {}
}

table Ending | text: Str {
  lf         | "\n"
  cr_lf      | "\r\n"
  cr         | "\r"
}

data DrawnLine { has_sentence: Bool, comment: Text?, ending: Ending }

test "every sentence outside a comment is read, and numbered by its line, however lines end" (
  drawn: List<DrawnLine>,
) {
  var text = "", expected = List<Line>()
  for index, line in drawn {
    if line.has_sentence {
      text.add("Aki asks")
      expected.push(Line { number: index + 1, sentence: :ask(0) })
    }

    if line.comment is some(comment) {
      text.add("#{comment.replace("\r", "").replace("\n", "")} Ben asks")
    }

    // A CR and an LF with nothing between them would be a single ending.
    if text.ends_with("\r") and line.ending is :lf { text.add(" ") }
    text.add(line.ending.text)
  }

  expect parse(large, text).lines == expected
  expect parse(large, "{text}nonsense") fails Refusal { line: drawn.size + 1, .. }
}

test "a line that isn't understood is refused" {
  line = each(
    "Aki",
    "Reader",
    "Reader 1",
    "Reader asks",
    "Reader -1 asks",
    "Reader +1 asks",
    "Reader x asks",
    "Assistant -9223372036854775808 asks",
    "Node crashes",
    "Node 1",
    "Node 1 asks",
    "Node 1 crashes twice",
    "Aki sings",
    "Aki asks 1",
    "Aki hands",
    "Aki gives",
    "Aki gives up 1",
    "Node 1 gives up",
    "Aki reaches",
    "Aki sends to",
    "Aki sends 1",
    "Aki hears from",
    "Aki finishes on",
    "Aki finishes 1",
  )
  expect parse(large, "Aki asks\n\n{line}\nnonsense") fails Refusal {
    line: 3,
    reason: "\"{line}\" isn't understood",
  }
}

test "a desk has only the name that's printed for it" {
  name = each(
    "aki",
    "Zed",
    "Assistant 1",
    "Assistant 8",
    "Assistant 10",
    "Assistant 0",
    "Reader 0",
    "Reader 3",
    "Reader 01",
    "Reader 9223372036854775807",
    "Reader 99999999999999999999",
  )
  expect parse(large, "{name} asks") fails Refusal {
    line: 1,
    reason: "the studio has no desk called {name}",
  }
}

const numbers: List<Text> = ["1", "3", "01", "99999999999999999999"]

const other_words: List<Text> = [
  "Reader",
  "Assistant",
  "Node",
  "Aki",
  "Bob",
  "asks",
  "crashes",
  "reaches",
  "finishes",
  "on",
  "-1",
  "+1",
  "1x",
  "1.0",
  "\u{661}",
]

test "any line with no number after Reader or Assistant isn't understood" (
  before: List<u8>,
  after: List<u8>,
) {
  known = numbers + other_words
  (start, end) = (before.map(at => known[at % known.size]), after.map(at => known[at % known.size]))
  name = "{each("Reader", "Assistant")} {each(other_words)}"
  line = (start + [name] + end).join(" ")
  expect parse(large, line) fails Refusal { line: 1, reason: "\"{line}\" isn't understood" }
}

test "a small studio lacks the later assistants, though it has readers in their places" {
  small = Settings { ..large, chapter: Chapter { pages: 1, assistants: 1 }, readers: 20 }
  expect parse(small, "{each("Ben", "Assistant 9")} asks") fails Refusal { line: 1, .. }
}

test "a node that the studio lacks is refused" {
  node = each("0", "4", "-1", "02", "+2", "x", "1,2", "99999999999999999999")
  line = each("Node {node} crashes", "Aki reaches 1 {node}", "Aki finishes on {node}")
  expect parse(large, line) fails Refusal { line: 1, reason: "the studio has no node {node}" }
}

test "any text is read or refused" (text: Text) {
  lines = text.lines().sum(line => 1 + line.count("\r"))
  _ = parse(large, text) catch refusal { expect 1 <= refusal.line <= lines }
}

test "play is allowed only as the last sentence" {
  expect parse(large, "show\nplay\n\n# The end\n")
    == Script { lines: [Line { number: 1, sentence: :show }], plays: true }
  expect parse(large, "show\nplay\n\n{each("show", "play", "nonsense")}") fails Refusal {
    line: 2,
    reason: "play has to be the last sentence, but line 4 comes after it",
  }
}
