// A mark such as the one in 'Tis may be an apostrophe, so it opens a quotation only if a later mark
// in its paragraph closes it. Until then it's a candidate.
part of quotes

// They're single marks, and in one paragraph.
data Candidates {
  doubtful: Mark? = none,     // the first that could begin a speech, as in 'Tis
  last_resort: Mark? = none,  // one such as that in 'all, which opens only if nothing else has
}

fn Candidates.best(self) -> read Mark? { @doubtful else @last_resort }

fn may_begin_speech(mark: Mark) -> Bool { mark.role is :may_open and not mark.is_mid_sentence }

// Whether a quotation has begun since the mark.
fn Quotations.has_any_after(self, mark: Mark) -> Bool {
  @speech.last() is some(last) and last.from > mark.at
}

// Of several marks, the first opens. A last resort only has to be the first since any quotation.
fn Candidates.consider(edit self, mark: Mark, quotations: Quotations) {
  if mark.may_begin_phrase {
    is_first = @last_resort.map(earlier => quotations.has_any_after(earlier)) else true
    if is_first { @last_resort = mark }
  } else if @doubtful is none and may_begin_speech(mark) {
    @doubtful = mark
  }
}

// Whether a mark ends the wait, so that no earlier candidate can open after it. A quotation in
// double marks doesn't, since it may be inside the candidate's.
table settles_candidates(role: marks.Role, family: marks.Family) -> Bool {
  :closes           | _       => true
  :opens or :either | :single => true
  _                 | _       => false
}

// Returns the first single mark after found[index] that's surely one, or else `found.size`.
fn next_sure_single(found: [Mark], index: Size) -> Size {
  claim result >= found.size or (index < result and found[result].family is :single)

  for later in index + 1..found.size {
    mark = found[later]
    is_sure = mark.role is :opens | :closes | :either and not is_dialect(found, later)
    if mark.family is :single and is_sure { return later }
  }

  found.size
}

// Keeps the last answer of next_sure_single, so that no marks are searched twice.
type Lookahead { sure: Size = 0 }

// If found[index] could be dialect inside a candidate's speech, returns the mark that would close
// that, as in: 'Tis an 'orrible day.'
fn Lookahead.closer_past_dialect(edit self, found: [Mark], index: Size) -> Size? {
  if not is_dialect(found, index) { return none }
  if @sure <= index { @sure = next_sure_single(found, index) }

  closer = try found.get(@sure)
  if closer.role is :closes and closer.paragraph == found[index].paragraph { @sure } else { none }
}
