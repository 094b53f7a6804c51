// Puts what was found into words. Each entry begins FILE:LINE:COLUMN, which editors can jump to.
import printf
import unicode
import ./block_quotes
import ./check { Placed }
import ./comments { Comment }
import ./drift { Slip, Telling }
import ./notes { Note }
import ./omissions
import ./spans { Span }
import ./voices

// A longer excerpt keeps this many words at each end.
const excerpt_end_words = 5

// A slip cites this many words, and counts the rest.
const cited_words = 8

// Turns positions in a scene into lines and columns of its chapter, which count from 1.
type Locator {
  first_line: Size,
  line_starts: List<Int>,   // in the text with comments
  note_starts: List<Size>,  // where that text has had a note's line left out
  scene_comments: [Comment],
}

// Whether the lines start just where the text does, and after each of its line endings.
spec fn are_line_starts(starts: [Int], text: [Char]) -> Bool {
  starts.size == text.count(c => c == '\n') + 1
    and starts[0] == 0
    and (every j in 0..starts.size {
      every i in 0..j { starts[i] < starts[j] }
    })
    and (every start in starts[1..] { 0 < start <= text.size and text[start - 1] == '\n' })
    and every at in 0..text.size {
      line = text[..at].count(c => c == '\n')
      line < starts.size
        and starts[line] <= at
        and (line + 1 == starts.size or at < starts[line + 1])
        and every earlier in starts[line]..at { text[earlier] != '\n' }
    }
}

// `text` is the text with comments.
fn Locator.new(
  first_line: Size,
  text: [Char],
  scene_notes: [Note],
  scene_comments: [Comment],
) -> Locator {
  claim result.first_line == first_line
    and result.note_starts == scene_notes.map(note => note.at_with_comments)
  claim are_line_starts(result.line_starts, text) and result.scene_comments == scene_comments

  var line_starts: List<Int> = [0]
  for at, c in text {
    // The starts so far are those of the text so far.
    invariant are_line_starts(line_starts, text[..at])

    if c == '\n' { line_starts.push(at + 1) }
  }

  Locator {
    first_line,
    line_starts,
    note_starts: scene_notes.map(note => note.at_with_comments),
    scene_comments,
  }
}

fn Locator.place(self, position: Size) -> Text {
  at = comments.position_with(@scene_comments, position)
  line = @line_starts.partition_point(start => start <= at)
  note_count = @note_starts.partition_point(start => start <= at)
  "{@first_line + line + note_count}:{at - @line_starts[line - 1] + 1}"
}

// A place is the line that's reached by counting line endings and notes, and the column counted
// from the last line ending. `at` is where the position is once the comments are put back.
pub proof fn places_are_right(
  first_line: Size,
  text: [Char],
  scene_notes: [Note],
  scene_comments: [Comment],
  position: Size,
  at: Size,
) {
  require comments.position_with(scene_comments, position) returns _
  require comments.position_with(scene_comments, position) == at
  require at < text.size and omissions.are_in_order(scene_notes, text.size)

  spec before = text[..at]
  spec line = first_line
    + 1
    + before.count(c => c == '\n')
    + scene_notes.count(note => note.at_with_comments <= at)
  spec column = at - (before.find_last_where(c => c == '\n') else -1)
  claim if Locator(first_line, text, scene_notes, scene_comments) returns locator
      and locator.place(position) returns place {
    place.bytes == signed_decimal(line) + [':'] + signed_decimal(column)
  }

  spec count = scene_notes.map(note => note.at_with_comments).partition_point(start => start <= at)
  prove scene_notes == scene_notes[..count] + scene_notes[count..]
  prove scene_notes.count(note => note.at_with_comments <= at) == count
}

// Returns the span's text on one line, without its middle if it's long.
fn excerpt(text: [Char], span: Span) -> Text {
  whole = span.text_in(text)
  words = unicode.words(whole)
  shown = if words.size <= 2 * excerpt_end_words + 2 {
    words.join(" ")
  } else {
    words.first_items(excerpt_end_words).join(" ")
      + " […] "
      + words.last_items(excerpt_end_words).join(" ")
  }

  printf.replace_control_chars(shown)
}

fn summary(telling: Telling) -> Text {
  tense = if telling.tense is some(usual) { "{usual.name} tense" } else { "tense unknown" }
  person = match telling.person {
    some(:first) => "first person"
    some(:third) => "not first person"
    none => "person unknown"
  }

  "{tense}, {person}"
}

fn slip_message(slip: Slip) -> Text {
  sentences = slip.sentence_count.with_noun("sentence", "sentences")
  match slip.departure {
    :into_tense(tense) if slip.is_agreed =>
      "tense: {sentences} in the {tense.name} tense, where the {tense.other().name} was agreed"
    :into_person(:first) if slip.is_agreed =>
      "person: {sentences} in the first person, where the third was agreed"
    :into_person(:third) if slip.is_agreed =>
      "person: {sentences} without the narrator, where the first was agreed"
    :into_tense(tense) =>
      "tense: {sentences} in the {tense.name} tense, in a scene told in the {tense.other().name}"
    :into_person(:first) =>
      "person: {sentences} in the first person, in a scene that isn't told in it"
    :into_person(:third) =>
      "person: {sentences} without the narrator, in a scene told in the first person"
  }
}

fn citation(text: [Char], clues: [Span], locator: Locator) -> Text {
  cited =
    clues.first_items(cited_words).map(clue => "{excerpt(text, clue)} ({locator.place(clue.from)})")
  if clues.size <= cited_words { return cited.join(", ") }

  last = locator.place(clues[clues.size - 1].from)
  cited.join(", ") + ", and {clues.size - cited_words} more up to {last}"
}

// `at` orders the findings, and is a position in the scene's text. A note's is just after its line.
data Finding { at: Size, place: Text, message: Text, evidence: Text }

fn note_finding(mistake: notes.Mistake, first_line: Size) -> Finding {
  note = mistake.note
  from = note.text.find('<') else panic("a note has a <")
  Finding {
    at: mistake.at,
    place: "{first_line + note.line + 1}:{from + 1}",
    message: "note: {mistake.problem.message}",
    evidence: excerpt(note.text, Span { from, to: note.text.size }),
  }
}

fn scene_findings(scene: check.Scene, locator: Locator) -> List<Finding> {
  // Nothing that was found is left out, and each is placed at its note, its mark or its first word.
  claim result.size == scene.mistakes.size + scene.faults.size + scene.telling.slips.size
  claim every mistake in scene.mistakes {
    any finding in result { finding.at == mistake.at }
  }

  claim every fault in scene.faults {
    any finding in result { finding.at == fault.at }
  }

  claim every slip in scene.telling.slips {
    any finding in result { finding.at == slip.clues.first()?.from }
  }

  mistakes = scene.mistakes.map(mistake => note_finding(mistake, locator.first_line))
  faults = scene.faults.map(fault => Finding {
    at: fault.at,
    place: locator.place(fault.at),
    message: "quote: {fault.breakage.message}",
    evidence: excerpt(scene.text, fault.quotation),
  })

  slips = scene.telling.slips.map(slip => Finding {
    at: slip.clues[0].from,
    place: locator.place(slip.clues[0].from),
    message: slip_message(slip),
    evidence: citation(scene.text, slip.clues, locator),
  })

  (mistakes + faults + slips).sorted_by(finding => finding.at)
}

// Lists a scene, if it has any prose, and then what's wrong in it.
fn scene_report(name: Str, placed: Placed, number: Int) -> Text {
  scene = placed.scene
  locator = Locator(placed.lines.from, scene.with_comments(), scene.notes, scene.comments)
  var output = ""
  if scene.paragraphs.first() is some(opening) {
    start = block_quotes.marked_start(scene.text, opening.from)
    output.add("{name}:{locator.place(start)}: scene {number}: {summary(scene.telling)}\n")
  }

  for finding in scene_findings(scene, locator) {
    output.add("{name}:{finding.place}: {finding.message}\n    {finding.evidence}\n")
  }

  output
}

fn has_prose(placed: Placed) -> Bool { not placed.scene.paragraphs.is_empty() }

pub fn findings(name: Str, chapter: [Placed]) -> Text {
  // All that other scenes can change in a scene's report is its number and the line it starts on.
  claim result.bytes == range_list(0, chapter.size).flat_map(i => {
    scene_report(name, chapter[i], chapter[..i + 1].count(has_prose)).bytes
  })

  var output = "", number = 0
  for done, placed in chapter {
    invariant number == chapter[..done].count(has_prose)
    invariant output.bytes == range_list(0, done).flat_map(i => {
      scene_report(name, chapter[i], chapter[..i + 1].count(has_prose)).bytes
    })

    if has_prose(placed) { number += 1 }
    output.add(scene_report(name, placed, number))
  }

  output
}

// Keeps the text on one line, and safe for a terminal, without losing any of it.
fn escaped(text: [Char]) -> Text {
  var output = ""
  for c in text {
    match c {
      '\\' => output.add(`\\`)
      '\n' => output.add(`\n`)
      _ if c.is_unsafe_to_print() => output.add(`\u{` + Int(c).hex(1) + `}`)
      else => output.push_char(c)
    }
  }

  output
}

// Lists every passage of the chapter, with its voice.
pub fn separation(name: Str, chapter: [Placed]) -> Text {
  var output = ""
  for placed in chapter {
    (text, assigned) = placed.scene.as_written()
    locator = Locator(placed.lines.from, text, scene_notes: [], scene_comments: [])
    for passage in voices.passages(assigned) {
      span = passage.span
      shown = escaped(text[span.from..span.to])
      output.add("{name}:{locator.place(span.from)}: {passage.voice.name}: [{shown}]\n")
    }
  }

  output
}
