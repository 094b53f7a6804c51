// Finds the notes by which a writer marks a deliberate change, such as <!-- slips: present -->.
// A scene is read without its notes' lines, so each note keeps where it was taken from.
import unicode
import ./block_quotes
import ./omissions { Omission, are_in_order, merged }
import ./person { Person }
import ./tense { Tense }

pub type Choice<T> = only(T) | either

// What a note agrees for its passage. Each is none if the note doesn't name it.
pub data Terms { tense: Choice<Tense>? = none, person: Choice<Person>? = none }

// `end` names nothing, and every other note names something.
const no_terms = Terms {}

pub data Note {
  // Where the next line begins, in the scene's text without its notes but with its comments.
  at_with_comments: Size,
  line: Size,        // which of the scene's lines it is, from 0
  text: List<Char>,  // that whole line, with its ending
  terms: Terms?,     // none if it can't be read
}

pub Note is Omission {
  fn position(self) -> Size { @at_with_comments }
  fn chars(self) -> [Char] { @text }
}

// A note, and where it takes effect. Like a Section's and a Mistake's, that position is in the text
// that's read, which has neither notes nor comments.
pub data Cue { at: Size, note: read Note }

pub spec fn cues_are_in_order(cues: [Cue], size: Int) -> Bool {
  every j in 0..cues.size {
    cues[j].at <= size and every i in 0..j { cues[i].at <= cues[j].at }
  }
}

// The text from a readable note to the next, or to the end of its scene. It's a passage if it has
// any terms. What comes before the first such note is a section too.
pub data Section { from: Size = 0, terms: Terms = no_terms }

pub table Problem | message: Str {
  unreadable      | "this note can't be read"
  no_passage      | "this note has no passage"
}

pub data Mistake { at: Size, note: Note, problem: Problem }

// Returns what follows "slips:", in lower case, if the line is a note.
fn body(line: Str) -> Text? {
  (margin, some(comment)) = line.cut('<') else return none
  if not comment.starts_with("!--") or not block_quotes.is_space_and_markers(margin.char_list()) {
    return none
  }

  lower = comment.trim_prefix("!--").lower_ascii()
  "{try unicode.trim(lower).strip_prefix("slips:")}"
}

pub fn is_note(line: Str) -> Bool { body(line) is not none }

table tense_named(part: Str) -> Choice<Tense>? {
  "past"      => :only(:past)
  "present"   => :only(:present)
  "any tense" => :either
  else        => none
}

table person_named(part: Str) -> Choice<Person>? {
  "first"      => :only(:first)
  "third"      => :only(:third)
  "any person" => :either
  else         => none
}

// Returns none unless the line is a note that can be read.
fn terms_of(line: Str) -> Terms? {
  rest = try body(line)
  parts = (try rest.strip_suffix("-->")).split(',').map(part => unicode.words(part).join(" "))
  if parts is ["end"] { return no_terms }

  var terms = no_terms
  for part in parts {
    if terms.tense is none and tense_named(part) is some(named) {
      terms.tense = named
    } else if terms.person is none and person_named(part) is some(named) {
      terms.person = named
    } else {
      return none
    }
  }

  terms
}

pub fn without(lines: [Str]) -> List<Str> { lines.filter(line => not is_note(line)) }

// Each line comes with its line ending.
pub fn find(lines: [Str]) -> List<Note> {
  spec text = without(lines).flat_map(line => line.char_list())
  claim are_in_order(result, text.size)
  claim merged(text, result, c => c) == lines.flat_map(line => line.char_list())
  claim every note in result {
    note.line < lines.size
      and is_note(lines[note.line])
      and note.text == lines[note.line].char_list()
      and note.terms == terms_of(lines[note.line])
  }

  var found = List<Note>(), at = 0
  for index, line in lines {
    invariant at == without(lines[..index]).flat_map(it => it.char_list()).size
      and are_in_order(found, at)
    invariant merged(without(lines[..index]).flat_map(it => it.char_list()), found, c => c)
      == lines[..index].flat_map(it => it.char_list())

    if is_note(line) {
      found.push(Note {
        at_with_comments: at,
        line: index,
        text: line.char_list(),
        terms: terms_of(line),
      })
    } else {
      at += line.char_count()
    }
  }

  found
}

pub fn sections(cues: [Cue]) -> List<Section> {
  cues.filter_map(cue => Section { from: cue.at, terms: try cue.note.terms })
}

// Returns the section that `at` is in.
pub fn section_at(all: [Section], at: Size) -> Section {
  all[..all.partition_point(section => section.from <= at)].last() else Section {}
}

// A position is under the last readable note before it, if there is one.
pub proof fn sections_are_right(cues: [Cue], size: Size, at: Size) {
  require cues_are_in_order(cues, size)

  spec last = cues.last_where(cue => cue.at <= at and cue.note.terms is not none)
  claim if sections(cues) returns all {
    section_at(all, at) == Section { from: last?.at else 0, terms: last?.note.terms else no_terms }
  }
}

// `prose` is the text that's read, without the markers of its block quotes.
fn problem_with(cues: [Cue], index: Size, prose: [Char]) -> Problem? {
  terms = cues[index].note.terms else return :unreadable
  has_passage = if terms == no_terms {
    cues[..index].last_where(cue => cue.note.terms is not none) is some(last)
      and last.note.terms != no_terms
  } else {
    to = cues[index + 1..].first_where(cue => cue.note.terms is not none)?.at else prose.size
    prose[cues[index].at..to].any(c => not c.is_space())
  }

  if has_passage { none } else { :no_passage }
}

pub fn mistakes(cues: [Cue], prose: [Char]) -> List<Mistake> {
  var mistaken = List<Mistake>()
  for index, cue in cues {
    if problem_with(cues, index, prose) is some(problem) {
      mistaken.push(Mistake { at: cue.at, note: cue.note, problem })
    }
  }

  mistaken
}
