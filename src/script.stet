// Reads a schedule that the user wrote. Whether a line can happen is only known when its turn
// comes.
import ./names
import ./pages { Chore }
import ./settings { Settings }
import ./studio { Machine }

// Desks and nodes are numbered from 0, as in the studio.
pub type Sentence =
  | ask(desk: Size)
  | start(desk: Size, Chore)
  | give_up(desk: Size)
  | crash(Machine)
  | restart(Machine)
  | reach(desk: Size, nodes: List<Size>)
  | send(desk: Size, nodes: List<Size>)
  | hear(desk: Size, nodes: List<Size>)
  | finish(desk: Size, nodes: List<Size>?)  // With no list, it may use every node.
  | show

pub data Line { number: Size, sentence: Sentence }

pub data Script {
  lines: List<Line> = [],
  plays: Bool = false,  // Whether the simulator takes over after the last of those.
}

// Why a line isn't understood, or can't happen.
pub data Refusal { line: Size, reason: Text }

type Parser { settings: Settings, line: Size, words: List<Str> }

// Fails with a Refusal of the first line that's wrong.
pub fn parse(settings: Settings, text: Str) -> Script {
  var lines = List<Line>(), play_line: Size? = none
  for index, line in with_lf_endings(text.trim_prefix("\u{feff}")).lines() {
    parser = Parser { settings, line: index + 1, words: line.cut('#').0.words().list() }
    if parser.words.is_empty() { continue }
    if play_line is some(early) {
      reason = "play has to be the last sentence, but line {parser.line} comes after it"
      fail Refusal { line: early, reason }
    }

    if parser.words is ["play"] {
      play_line = parser.line
    } else {
      lines.push(Line { number: parser.line, sentence: parser.sentence() })
    }
  }

  Script { lines, plays: play_line is not none }
}

// A line may end in LF, CR LF or CR alone, and `lines` doesn't know the last of those.
fn with_lf_endings(text: Str) -> Text { text.replace("\r\n", "\n").replace("\r", "\n") }

fn Parser.sentence(self) -> Sentence {
  // This comes first, or "Reader finishes on 1" would be refused for naming "Reader finishes".
  if names.lacks_a_number(@words) { fail @not_understood() }

  match @words {
    ["show"] => :show
    ["Node", number, "crashes"] => :crash(:node(@node(number)))
    ["Node", number, "restarts"] => :restart(:node(@node(number)))
    ["Node", ..] | [_] => fail @not_understood()
    else => {
      verb_at = names.words_in_name(@words[0])
      @desk_sentence(@desk(@words[..verb_at]), @words[verb_at..])
    }
  }
}

fn Parser.desk_sentence(self, desk: Size, words: [Str]) -> Sentence {
  match words {
    ["asks"] => :ask(desk)
    ["inks"] => :start(desk, :ink)
    ["hands", "on"] => :start(desk, :hand_on)
    ["receives"] => :start(desk, :receive)
    ["strikes", "off"] => :start(desk, :strike_off)
    ["tones"] => :start(desk, :tone)
    ["gives", "up"] => :give_up(desk)
    ["crashes"] => :crash(:desk(desk))
    ["restarts"] => :restart(:desk(desk))
    ["reaches", _, ..] => :reach(desk, @nodes(words[1..]))
    ["sends", "to", _, ..] => :send(desk, @nodes(words[2..]))
    ["hears", "from", _, ..] => :hear(desk, @nodes(words[2..]))
    ["finishes", "on", _, ..] => :finish(desk, @nodes(words[2..]))
    ["finishes"] => :finish(desk, none)
    else => fail @not_understood()
  }
}

fn Parser.desk(self, words: [Str]) -> Size {
  name = words.join(" ")
  names.desk_named(@settings, name) else fail @refusal("the studio has no desk called {name}")
}

fn Parser.nodes(self, numbers: [Str]) -> List<Size> { numbers.map(number => @node(number)) }

fn Parser.node(self, word: Str) -> Size {
  if word.to_int() is some(number) and 1 <= number <= @settings.nodes and word == "{number}" {
    return number - 1
  }

  fail @refusal("the studio has no node {word}")
}

fn Parser.not_understood(self) -> Refusal { @refusal("\"{@words.join(" ")}\" isn't understood") }
fn Parser.refusal(self, reason: Str) -> Refusal { Refusal { line: @line, reason } }
