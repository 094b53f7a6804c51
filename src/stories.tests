// Draws sound stories a word at a time, and keeps track of the voice that each character is in.
import ./voices { Voice }

pub table Marks   | open: Str | close: Str | inner_open: Str | inner_close: Str {
  straight_double | "\""      | "\""       | "'"             | "'"
  curly_double    | "“"       | "”"        | "‘"             | "’"
  straight_single | "'"       | "'"        | "\""            | "\""
  curly_single    | "‘"       | "’"        | "“"             | "”"
}

pub table Italics | open: Str | close: Str {
  star            | "*"       | "*"
  underscore      | "_"       | "_"
  bold            | "***"     | "***"
  i               | "<i>"     | "</i>"
  em              | "<EM>"    | "</EM>"
}

fn listed(words: Str) -> List<Text> { words.split('|').map(word => "{word}") }

const plain_words = listed(
  "I|I'm|we|my|She|he|Mara|James's|O'Brien|Zoë|is|was|waits|ran|wondered|didn't|didn’t|half-open"
    + "|the door|(so)|snake_case|f*ck|the boys' dog|goin' by|rock'n'roll"
)

const any_words = plain_words + listed("12|'em|’tis|'Twas|'69")

// [ and ] stand for the marks of a quotation inside the speech.
const spoken_words =
  any_words + listed("*so*|_so_|<i>so</i>|**so**|*@#!|_config|<i>so|note*|[Go.]|[so]")

pub table Gap | text: Str {
  space       | " "
  comma       | ", "
  wrap        | ",\n"
  stop        | ". "
  dash        | "—"
  dots        | "… "
}

pub table Stop | text: Str {
  full         | "."
  comma        | ","
  question     | "?"
  exclamation  | "!"
  cut_off      | "—"
  trailing     | "…"
}

pub data Phrase { first: u8, rest: LaterWords, stop: Stop }
pub type LaterWords = List<(Gap, u8)> where it.size <= 6

fn Phrase.written(self, openings: [Text], words: [Text]) -> Text {
  rest = @rest.map(((gap, pick)) => gap.text + words[pick % words.size])
  openings[@first % openings.size] + rest.join("") + @stop.text
}

fn Phrase.unspoken(self) -> Text { @written(any_words, any_words) }

// A single mark before a number or a clipped word may be an apostrophe, as NOTES.md says. So a
// speech in single marks doesn't open with one.
fn Phrase.spoken(self, marks: Marks) -> Text {
  openings = if marks is :straight_single | :curly_single { plain_words } else { spoken_words }
  @written(openings, spoken_words).replace("[", marks.inner_open).replace("]", marks.inner_close)
}

pub type Part =
  | narration(Phrase)
  | speech(Marks, Phrase)
  | long_speech(Marks, Phrase, Phrase)
  | thought(Italics, Phrase)
  | long_thought(Italics, Phrase, Phrase)
  | new_paragraph

fn Part.written(self) -> (Text, Voice) {
  match self {
    :narration(phrase) => (phrase.unspoken(), :narration)
    :speech(marks, phrase) => ("{marks.open}{phrase.spoken(marks)}{marks.close}", :speech)
    :long_speech(marks, one, two) =>
      ("{marks.open}{one.spoken(marks)}\n\n{marks.open}{two.spoken(marks)}{marks.close}", :speech)
    :thought(style, phrase) => ("{style.open}{phrase.unspoken()}{style.close}", :thought)
    :long_thought(style, one, two) =>
      ("{style.open}{one.unspoken()}\n\n{two.unspoken()}{style.close}", :thought)
    :new_paragraph => ("\n\n", :narration)
  }
}

// Returns the part with one fixed word in place of whatever is said or thought.
pub fn Part.muted(self) -> Part {
  word = Phrase { first: 0, rest: [], stop: :full }
  match self {
    :narration(_) | :new_paragraph => self
    :speech(_, _) => :speech(:curly_double, word)
    :long_speech(_, _, _) => :long_speech(:curly_double, word, word)
    :thought(_, _) => :thought(:star, word)
    :long_thought(_, _, _) => :long_thought(:star, word, word)
  }
}

pub type Plan = List<Part> where it.size <= 30

pub data Story { text: Text, voices: List<Voice> }

pub fn written(plan: [Part]) -> Story {
  var text = "Dusk.\n\n"
  var expected = List.filled(text.size, Voice.narration)
  for part in plan {
    (words, voice) = part.written()
    text.add(words + " ")
    expected += List.filled(words.char_count(), voice) + [Voice.narration]
  }

  Story { text, voices: expected }
}
