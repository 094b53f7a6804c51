// Looks ahead for the speeches that would span paragraphs and end soundly, if a given single mark
// opened them. It works back from their ends, since following each mark in turn would read the same
// text once for every 'Twas before it.
part of quotes

// The next paragraph of such a speech. It has an attribution if the speech ends there with one.
data Sequel { attribution: Attribution? }

fn could_open_single(mark: Mark) -> Bool {
  mark.family is :single and mark.role is :opens | :either | :may_open
}

// Returns the single marks whose speech would still be open at found[next], and be reopened by it.
fn reopened_by(text: [Char], found: [Mark], nests: [Nest?], next: Size) -> List<Int> {
  claim result.is_empty() or found[next].role is :opens or found[next].begins_paragraph

  nearest = found[..next].find_last_where(could_open_single) else return []
  paragraph = found[nearest].paragraph
  is_by_line = paragraph == found[next].paragraph
  if is_by_line and found[next].role is not :opens { return [] }
  if not reopens(text, found[nearest], found[next]) { return [] }

  var openers = List<Int>(), is_mismatched = false, nest_from = text.size
  for index in reverse 0..next {
    mark = found[index]
    stretch = text[mark.at..found[index + 1].at]
    is_earlier_line = is_by_line and index < nearest and stretch.has('\n')
    if mark.paragraph != paragraph or is_earlier_line or attributions.is_swallowed_by(stretch) {
      break
    }

    // What's in an inner quotation has no bearing on the speech around that.
    if nests[index] is some(nest) and marks.family_of(text[nest.span.from]) == :double {
      nest_from = min(nest_from, nest.span.from)
    }

    if mark.at > nest_from { continue }

    if mark.family is :double {
      if mark.role is not :may_close { is_mismatched = mark.role is :closes }
      continue
    }

    if could_open_single(mark) and not is_mismatched { openers.push(index) }

    // Any other mark would close or interrupt a speech that began before it.
    if mark.role is not :may_open | :may_elide and not is_dialect(found, index) { break }
  }

  openers
}

// Whether the mark can end a speech, given those that are `known`. In narration, James' has to read
// as Tom's does. In the middle of another quotation, the mark belongs to that one, though one that
// may be an apostrophe can end a speech in single marks sooner.
fn is_sound_end(closer: Mark, text: [Char], known: [Span]) -> Bool {
  if closer.is_backwards { return false }

  speech = spans.around(known, closer.at) else return not closer.may_be_possessive
  speech.to == closer.at + 1
    or (closer.role is :may_close and marks.family_of(text[speech.from]) != :double)
}

// `known` is the speech that's found without looking ahead. The keys are indexes of opening marks.
fn find_sequels(text: [Char], found: [Mark], nests: [Nest?], known: [Span]) -> Map<Int, Sequel> {
  claim if is_tidy(found) and not may_end_long_speech(found) { result.is_empty() }

  var sequels = Map<Int, Sequel>()
  for next in reverse 0..found.size {
    if not could_open_single(found[next]) { continue }

    openers = reopened_by(text, found, nests, next)
    if openers.is_empty() { continue }

    ends_soundly = match ending(found, nests, next) {
      :closed(closer) => is_sound_end(found[closer], text, known)
      :interrupted(_) | :left_open(_) => sequels.has(next)
    }

    attribution = closing_attribution(text, found, nests, next)
    if ends_soundly and attribution?.is_reply != true {
      for opener in openers { sequels[opener] = Sequel { attribution } }
    }
  }

  sequels
}
