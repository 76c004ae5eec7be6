// What the desks are called. A script has to write each name just as it's printed.
import ./pages { Chapter }
import ./settings { Settings }
import ./studio { Machine }

const given_names: List<Text> = ["Aki", "Ben", "Chie", "Dai", "Emi", "Fumi", "Gen", "Hana"]

// Readers, and the assistants who are left over, are called by a title and a number.
table Title | word: Str {
  assistant | "Assistant"
  reader    | "Reader"
}

// The desk that's number 1 under this title.
fn Title.first_desk(self, chapter: Chapter) -> Size {
  match self {
    :assistant => 0
    :reader => chapter.assistants
  }
}

fn title_of(word: Str) -> Title? { Title.all.first_where(title => title.word == word) }

pub fn desk_name(chapter: Chapter, desk: Size) -> Text {
  if desk < min(chapter.assistants, given_names.size) { return given_names[desk] }
  title: Title = if desk < chapter.assistants { :assistant } else { :reader }
  "{title.word} {desk - title.first_desk(chapter) + 1}"
}

pub fn machine_name(chapter: Chapter, machine: Machine) -> Text {
  match machine {
    :node(node) => "Node {node + 1}"
    :desk(desk) => "{desk_name(chapter, desk)}'s desk"
  }
}

// Whether some title among these words is followed by a word that isn't a number.
pub fn lacks_a_number(words: [Str]) -> Bool {
  for at in 1..words.size {
    if title_of(words[at - 1]) is none { continue }
    if not words[at].bytes.all(byte => byte.is_digit()) { return true }
  }

  false
}

// How many words there are in a desk's name that begins with this one.
pub fn words_in_name(first: Str) -> Size {
  if title_of(first) is none { 1 } else { 2 }
}

// The desk whose name is printed just like this, if the studio has one.
pub fn desk_named(settings: Settings, name: Str) -> Size? {
  chapter = settings.chapter
  desk = match name.cut(' ') {
    (word, some(number)) =>
      (try title_of(word)).first_desk(chapter) + (try u32.of(try number.to_int())) - 1
    (word, none) => try given_names.find_where(given => given == word)
  }

  is_in_studio = 0 <= desk < chapter.assistants + settings.readers
  if is_in_studio and desk_name(chapter, desk) == name { desk } else { none }
}
