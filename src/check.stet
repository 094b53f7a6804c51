// Checks a chapter, a scene at a time. Nothing is carried from one scene to the next.
part proofs/check

import ./block_quotes
import ./comments { Comment }
import ./drift { Settings }
import ./italics
import ./narration
import ./notes { Cue, Note }
import ./omissions { merged }
import ./paragraphs
import ./quotes
import ./scenes
import ./spans { Span }
import ./voices { Voice }

// All that's found in one scene. It goes through three texts:
// - the scene as written,
// - the text with comments, which leaves out the lines that are notes, and
// - `text`, the one that's read, which leaves out the comments too.
//
// Positions count characters of `text`. The two exceptions are a note's `at_with_comments` and a
// comment's `from`, which count those of the text with comments.
pub data Scene {
  text: List<Char>,
  notes: List<Note>,
  comments: List<Comment>,
  paragraphs: List<Span>,
  voices: List<Voice>,
  faults: List<quotes.Fault>,
  mistakes: List<notes.Mistake>,
  telling: drift.Telling,
}

// A scene, and which of the chapter's lines it covers.
pub data Placed { lines: Span, scene: Scene }

pub fn Scene.has_findings(self) -> Bool {
  not @faults.is_empty() or not @mistakes.is_empty() or not @telling.slips.is_empty()
}

pub fn Scene.with_comments(self) -> List<Char> {
  claim result == merged(@text, @comments, c => c)

  omissions.put_back(@text, @comments, c => c)
}

fn Scene.voices_with_comments(self) -> List<Voice> {
  claim result == merged(@voices, @comments, _ => Voice.narration)

  omissions.put_back(@voices, @comments, _ => Voice.narration)
}

// Returns the scene's text with its comments and notes, and the voice of each character of that.
pub fn Scene.as_written(self) -> (List<Char>, List<Voice>) {
  claim result.0 == merged(merged(@text, @comments, c => c), @notes, c => c)
  claim result.1
    == merged(merged(@voices, @comments, _ => Voice.narration), @notes, _ => Voice.narration)

  (
    omissions.put_back(@with_comments(), @notes, c => c),
    omissions.put_back(@voices_with_comments(), @notes, _ => Voice.narration),
  )
}

spec fn cites_only_narration(telling: drift.Telling, scene_voices: [Voice]) -> Bool {
  every slip in telling.slips {
    every clue in slip.clues {
      clue.from < clue.to <= scene_voices.size
        and every at in clue.from..clue.to { scene_voices[at] is :narration }
    }
  }
}

fn telling_of(
  text: [Char],
  scene_voices: [Voice],
  scene_paragraphs: [Span],
  cues: [Cue],
  settings: Settings,
) -> drift.Telling {
  claim cites_only_narration(result, scene_voices)

  drift.find(
    narration.words(narration.only(text, scene_voices), scene_paragraphs, scene_voices),
    notes.sections(cues),
    settings,
  )
}

// Two scenes with the same layout, notes and narration are told alike, whatever is said or thought
// in them.
pub proof fn speech_and_thought_are_ignored(
  a: [Char],
  b: [Char],
  scene_voices: [Voice],
  scene_paragraphs: [Span],
  cues: [Cue],
  settings: Settings,
) {
  require a.size == b.size == scene_voices.size
  require every at in 0..a.size { scene_voices[at] is not :narration or a[at] == b[at] }

  claim if telling_of(a, scene_voices, scene_paragraphs, cues, settings) returns first
      and telling_of(b, scene_voices, scene_paragraphs, cues, settings) returns second {
    first == second
  }

  prove narration.only(a, scene_voices) == narration.only(b, scene_voices)
}

fn cues_of(scene_notes: [Note], scene_comments: [Comment]) -> List<Cue> {
  scene_notes.map(note => Cue {
    at: comments.position_without(scene_comments, note.at_with_comments),
    note,
  })
}

proof fn cues_keep_their_order(
  with_comments: [Char],
  text: [Char],
  scene_notes: [Note],
  scene_comments: [Comment],
) {
  require comments.is_parted(with_comments, text, scene_comments)
  require omissions.are_in_order(scene_notes, with_comments.size)

  claim if cues_of(scene_notes, scene_comments) returns cues {
    notes.cues_are_in_order(cues, text.size)
  }

  comments.positions_stay_in_order(with_comments, text, scene_comments)
}

// A line is judged as it was written, since a comment that runs on from it stays in.
fn has_heading(lines: [Str]) -> Bool { lines.first() is some(first) and scenes.is_break(first) }

fn first_line_size(text: [Char]) -> Size {
  claim result == text.size or text.get(result - 1) == '\n'
  claim every at in 0..result - 1 { text.get(at) is some(c) and c != '\n' }

  if text.find('\n') is some(ending) { ending + 1 } else { text.size }
}

// Each line comes with its line ending.
pub fn scene(lines: [Str], settings: Settings) -> Scene {
  // No character is lost, and each has one voice.
  spec with_comments = notes.without(lines).flat_map(line => line.char_list())
  claim (result.text, result.comments) == comments.take_out(with_comments)
  claim result.notes == notes.find(lines)
    and omissions.are_in_order(result.notes, with_comments.size)
  claim merged(merged(result.text, result.comments, c => c), result.notes, c => c)
    == lines.flat_map(line => line.char_list())
  claim result.voices.size == result.text.size

  // All the prose is checked, apart from a heading, notes, comments and the markers of block
  // quotes.
  spec result_unmarked = block_quotes.unmarked(result.text)
  spec prose_from = if has_heading(notes.without(lines)) { first_line_size(result.text) } else { 0 }
  claim paragraphs.hold_all_prose(result.paragraphs, result_unmarked, prose_from, result.text.size)

  // The voices, faults and mistakes are those of the scene's own marks, italics and notes.
  spec result_quotations = quotes.find(result_unmarked, result.paragraphs)
  spec result_thoughts = italics.find(result.text, result.paragraphs, result_quotations.speech)
  spec result_cues = cues_of(result.notes, result.comments)
  claim notes.cues_are_in_order(result_cues, result.text.size)
  claim result.faults == result_quotations.faults
    and result.mistakes == notes.mistakes(result_cues, result_unmarked)
  claim every at, voice in result.voices {
    voice
      == if spans.covers(result_quotations.speech, at) {
        Voice.speech
      } else if spans.covers(result_thoughts, at) {
        :thought
      } else {
        :narration
      }
  }

  claim result.telling
    == telling_of(result.text, result.voices, result.paragraphs, result_cues, settings)
  claim cites_only_narration(result.telling, result.voices)

  scene_notes = notes.find(lines)
  lines_without_notes = notes.without(lines)
  (text, scene_comments) = comments.take_out(lines_without_notes.flat_map(line => line.char_list()))
  cues = cues_of(scene_notes, scene_comments)
  proof cues_keep_their_order(with_comments, text, scene_notes, scene_comments)

  // From here on, all positions are in `text`. Blanking the block quotes' markers moves none.
  heading_size = if has_heading(lines_without_notes) { first_line_size(text) } else { 0 }
  unmarked_text = block_quotes.unmarked(text)
  scene_paragraphs = paragraphs.find(unmarked_text, heading_size)
  quotations = quotes.find(unmarked_text, scene_paragraphs)
  thoughts = italics.find(text, scene_paragraphs, quotations.speech)
  scene_voices = voices.assign(text.size, quotations.speech, thoughts)
  telling = telling_of(text, scene_voices, scene_paragraphs, cues, settings)
  Scene {
    text,
    notes: scene_notes,
    comments: scene_comments,
    paragraphs: scene_paragraphs,
    voices: scene_voices,
    faults: quotations.faults,
    mistakes: notes.mistakes(cues, unmarked_text),
    telling,
  }
}

// Whatever notes are added to a scene or removed, its other lines keep their voices and faults.
pub proof fn notes_change_no_voice_or_fault(a: [Str], b: [Str], settings: Settings) {
  require notes.without(a) == notes.without(b)

  claim if scene(a, settings) returns before and scene(b, settings) returns after {
    before.text == after.text
      and before.comments == after.comments
      and before.paragraphs == after.paragraphs
      and before.voices == after.voices
      and before.faults == after.faults
  }
}

// If no <!-- has a --> after it, the scene is read with just its notes left out.
pub proof fn no_comment_changes_nothing(lines: [Str], settings: Settings) {
  spec text = notes.without(lines).flat_map(line => line.char_list())

  require every at in 0..text.size { not comments.could_begin(text, at) }

  claim if scene(lines, settings) returns found {
    found.text == text
      and found.comments.is_empty()
      and cues_of(found.notes, found.comments)
        == found.notes.map(note => Cue { at: note.at_with_comments, note })
  }
}

// Once comments are taken out, what they said has no bearing on a scene's voices, faults or
// telling.
pub proof fn comments_are_ignored(a: [Str], b: [Str], settings: Settings) {
  require has_heading(notes.without(a)) == has_heading(notes.without(b))

  claim if scene(a, settings) returns one
      and scene(b, settings) returns other
      and one.text == other.text {
    one.paragraphs == other.paragraphs
      and one.voices == other.voices
      and one.faults == other.faults
      and if notes.sections(cues_of(one.notes, one.comments))
          == notes.sections(cues_of(other.notes, other.comments)) {
            one.telling == other.telling
          }
  }
}

pub fn chapter(lines: [Str], settings: Settings) -> List<Placed> {
  // Each line is in exactly one scene, and a scene's findings come from its own lines alone.
  claim spans.tiles(result.map(placed => placed.lines), lines.size)
  claim result.map(placed => placed.lines) == scenes.find(lines)
  claim every placed in result { scenes.is_scene(lines, placed.lines) }
  claim every placed in result {
    identical(placed.scene, scene(lines[placed.lines.from..placed.lines.to], settings))
  }

  scenes.find(lines)
    .map(span => Placed { lines: span, scene: scene(lines[span.from..span.to], settings) })
}

// However one line of prose is changed, as by dropping a quotation mark, every other scene stays
// where it is and has the same findings.
pub proof fn other_scenes_are_unaffected(a: [Str], b: [Str], changed: Size, settings: Settings) {
  require changed < a.size == b.size
  require every at in 0..a.size { at == changed or a[at] == b[at] }
  require not scenes.is_break(a[changed]) and not scenes.is_break(b[changed])

  claim if chapter(a, settings) returns before and chapter(b, settings) returns after {
    before.size == after.size and every index, placed in before {
      placed.lines.from <= changed < placed.lines.to or identical(placed, after[index])
    }
  }

  prove a.map(line => scenes.is_break(line)) == b.map(line => scenes.is_break(line))
  prove scenes.find(a) == scenes.find(b)
}

// Whether a scene has the same findings in the edited chapter, where it's `shift` lines further on.
spec fn is_kept(placed: Placed, after: [Placed], shift: Int) -> Bool {
  any moved in after {
    moved.lines.from == placed.lines.from + shift
      and moved.lines.to == placed.lines.to + shift
      and identical(moved.scene, placed.scene)
  }
}

// Whatever lines are put in place of the `edited` ones, and however many, the scenes before and
// after them have the same findings. The later ones only move.
pub proof fn other_scenes_survive_any_edit(a: [Str], b: [Str], edited: Span, settings: Settings) {
  spec shift = b.size - a.size

  require edited.to <= a.size and edited.from <= edited.to + shift
  require a[..edited.from] == b[..edited.from] and a[edited.to..] == b[edited.to + shift..]
  require chapter(a, settings) returns _ and chapter(b, settings) returns _

  spec after = chapter(b, settings)
  claim every placed in chapter(a, settings) {
    if placed.lines.to < edited.from { is_kept(placed, after, 0) }
  } by {
    same_lines_same_scene(a, b, placed, 0, settings)
  }

  claim every placed in chapter(a, settings) {
    if placed.lines.from >= edited.to and scenes.is_break(a[placed.lines.from]) {
      is_kept(placed, after, shift)
    }
  } by {
    // The scene's lines and the breaks around it are all still there, only further on.
    same_lines_same_scene(a, b, placed, shift, settings)
  }
}
