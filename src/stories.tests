// Draws sound stories a word at a time, and keeps track of the voice that each character is in.
import ./voices { Voice }

pub table Marks   | open: Str | close: Str | is_double: Bool | is_curly: Bool {
  straight_double | "\""      | "\""       | true            | false
  curly_double    | "“"       | "”"        | true            | true
  straight_single | "'"       | "'"        | false           | false
  curly_single    | "‘"       | "’"        | false           | true
}

// Returns the marks for a quotation inside one in these.
pub fn Marks.inner(self, is_curly: Bool) -> Marks {
  Marks.all.first_where(it => it.is_double != @is_double and it.is_curly == is_curly)
    else panic("every kind is listed")
}

pub table Italics | open: Str | close: Str {
  star            | "*"       | "*"
  underscore      | "_"       | "_"
  bold            | "***"     | "***"
  i               | "<i>"     | "</i>"
  em              | "<EM>"    | "</EM>"
}

// The kinds of word. [ and ] stand for the marks of a quotation inside a speech.
pub table Kind | is_only_spoken: Bool | words: Str {
  person       | false                | "I|She|Mara|we|my|he|I'm|James's|O'Brien|Zoë"
  verb         | false                | "ran|waits|is|was|wondered|added|didn't|didn’t"
  other        | false                | "the boys' dog|goin' by|(so)|snake_case|f*ck|half-open|rock'n'roll"
  elided       | false                | "old James' dog|all the Smiths' dogs|dear Mr Jones' hat|rock 'n' roll|wi' him"
  clipped      | false                | "'em|12|’tis|'Twas|'69"
  dialect      | true                 | "an 'orrible|I 'member|quite ‘nough|the 'phone"
  markup       | true                 | "*so*|*@#!|_so_|_config|<i>so</i>|<i>so|note*|**so**"
  quotation    | true                 | "[Go.]|[so]"
}

pub data Word { kind: Kind, pick: u8 }

fn Word.written(self) -> Text {
  choices = @kind.words.split('|').list()
  choices[@pick % choices.size]
}

pub table Gap | text: Str {
  space       | " "
  comma       | ", "
  wrap        | ",\n"
  stop        | ". "
  dash        | "—"
  dots        | "… "
}

pub table Stop | text: Str {
  full         | "."
  comma        | ","
  question     | "?"
  exclamation  | "!"
  cut_off      | "—"
  trailing     | "…"
}

pub data Phrase { first: Word, rest: LaterWords, stop: Stop }
pub type LaterWords = List<(Gap, Word)> where it.size <= 6

fn Phrase.written(self, write: fn(Word) -> Text) -> Text {
  write(@first) + @rest.map(((gap, word)) => gap.text + write(word)).join("") + @stop.text
}

fn Phrase.unspoken(self) -> Text {
  @written(word => if word.kind.is_only_spoken { "so" } else { word.written() })
}

fn Marks.around_inner(self, text: Str) -> Text {
  inner = @inner(@is_curly)
  text.replace("[", inner.open).replace("]", inner.close)
}

// The mark in 'all only opens if no other could, so this has no word that begins with one.
fn Phrase.in_passing(self, marks: Marks) -> Text {
  marks.around_inner(@written(word => if word.kind is :clipped | :dialect {
    "so"
  } else {
    word.written()
  }))
}

// A single mark before a number or a clipped word may be an apostrophe, as NOTES.md says. So a
// speech in single marks only opens with one as the dialect parts do, in a new paragraph.
fn Phrase.spoken(self, marks: Marks) -> Text {
  is_doubtful = not marks.is_double and @first.kind is :clipped
  text = marks.around_inner(@written(word => word.written()))
  if is_doubtful { "So {text}" } else { text }
}

pub type Part =
  | narration(Phrase)
  | speech(Marks, Phrase)
  | dialect(Marks, Phrase)
  | in_passing(Marks, Phrase)
  | long_speech(Marks, Phrase, Phrase)
  | long_dialect(Marks, Phrase, Phrase)
  | thought(Italics, Phrase)
  | long_thought(Italics, Phrase, Phrase)
  | new_paragraph

fn Part.written(self) -> (Text, Voice) {
  match self {
    :narration(phrase) => (phrase.unspoken(), :narration)
    :speech(marks, phrase) => ("{marks.open}{phrase.spoken(marks)}{marks.close}", :speech)
    :dialect(marks, phrase) => ("{marks.open}Tis {phrase.spoken(marks)}{marks.close}", :speech)
    :in_passing(marks, phrase) =>
      ("{marks.open}all {phrase.in_passing(marks)}{marks.close}", :speech)
    :long_speech(marks, one, two) =>
      ("{marks.open}{one.spoken(marks)}\n\n{marks.open}{two.spoken(marks)}{marks.close}", :speech)
    :long_dialect(marks, one, two) => (
      "{marks.open}Course {one.spoken(marks)}\n\n{marks.open}{two.spoken(marks)}{marks.close}",
      :speech,
    )
    :thought(style, phrase) => ("{style.open}{phrase.unspoken()}{style.close}", :thought)
    :long_thought(style, one, two) =>
      ("{style.open}{one.unspoken()}\n\n{two.unspoken()}{style.close}", :thought)
    :new_paragraph => ("\n\n", :narration)
  }
}

// Returns the part with one fixed word in place of whatever is said or thought.
fn Part.muted(self) -> Part {
  word = Phrase { first: Word { kind: :person, pick: 0 }, rest: [], stop: :full }
  match self {
    :narration(_) | :new_paragraph => self
    :speech(_, _) => :speech(:curly_double, word)
    :dialect(_, _) => :dialect(:curly_double, word)
    :in_passing(_, _) => :in_passing(:curly_double, word)
    :long_speech(_, _, _) => :long_speech(:curly_double, word, word)
    :long_dialect(_, _, _) => :long_dialect(:curly_double, word, word)
    :thought(_, _) => :thought(:star, word)
    :long_thought(_, _, _) => :long_thought(:star, word, word)
  }
}

pub type Plan = List<Part> where it.size <= 30

pub data Story { text: Text, voices: List<Voice> }

fn Story.add(edit self, text: Str, voice: Voice) {
  @text.add(text)
  @voices += List.filled(text.char_count(), voice)
}

// A muted story has the same narration, and one fixed word for whatever is said or thought.
pub fn written(plan: [Part], is_muted: Bool = false) -> Story {
  var story = Story { text: "", voices: [] }
  story.add("Dusk.\n\n", :narration)
  var has_loose_mark = false
  for part in plan {
    if part is :dialect(_, _) | :long_dialect(_, _, _) { story.add("\n\n", :narration) }
    if part is :in_passing(_, _) { story.add("\n\nHe said ", :narration) }
    (text, voice) = part.written()

    // 'Twas outside speech would join a speech in single marks that began the next paragraph.
    begins_paragraph = story.text.trim_end_chars(" ").ends_with("\n")
    if has_loose_mark and begins_paragraph and text.first_chars(1) is "'" | "‘" {
      story.add("…\n\n", :narration)
      has_loose_mark = false
    }

    if voice is not :speech and ["'Twas", "'69", "'em"].any(word => text.contains(word)) {
      has_loose_mark = true
    }

    story.add(if is_muted { part.muted().written().0 } else { text }, voice)
    story.add(" ", :narration)
  }

  story
}
