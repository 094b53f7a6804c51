// Pairs up a scene's quotation marks, to find its speech and its broken quotations.
//
// Where a mark is missing, the doubtful text is taken for speech, so that a broken quotation
// doesn't also give rise to slips of tense or person.
//
// Throughout, `found` is a run of marks, and `nests` has the innermost nest around each of them.
part candidates, endings, sequels, rules/quotes, proofs/quotes

import ./attributions { Attribution }
import ./letters { is_dash }
import ./marks { Mark, is_dialect }
import ./markup
import ./nesting { Nest }
import ./spans { Span }

pub table Breakage | message: Str {
  unclosed         | "this quotation is never closed"
  unopened         | "this mark closes a quotation that was never opened"
  mismatched       | "this quotation opens with one kind of mark and closes with another"
  not_reopened     | "this speech runs into a paragraph that doesn't open with a quotation mark"
  backwards        | "this mark faces the wrong way, or has its space on the wrong side"
}

// `at` is the mark at fault, and `quotation` is the text to cite.
pub data Fault { breakage: Breakage, at: Size, quotation: Span }

// Speech includes its marks, and is in the order of the text.
pub data Quotations { speech: List<Span> = [], faults: List<Fault> = [] }

fn through(opener: Mark, closer: Mark) -> Span { Span { from: opener.at, to: closer.at + 1 } }

fn Quotations.add_broken(edit self, breakage: Breakage, mark: Mark, quotation: Span) {
  @speech.push(quotation)
  @faults.push(Fault { breakage, at: mark.at, quotation })
}

fn Quotations.add_sound(edit self, own_marks: [Mark], quotation: Span) {
  claim @speech == old @speech + [quotation] and (old @faults).is_prefix_of(@faults)
  claim every fault in @faults[(old @faults).size..] {
    fault.quotation == quotation
      and any mark in own_marks { mark.at == fault.at and mark.is_backwards }
  }

  @speech.push(quotation)
  for mark in own_marks {
    if mark.is_backwards {
      @faults.push(Fault { breakage: :backwards, at: mark.at, quotation })
    }
  }
}

// Adds a speech in place of the quotations that turn out to be inside it.
fn Quotations.add_enclosing(edit self, opener: Mark, closer: Mark) {
  claim @speech.size > 0 and @speech[..@speech.size - 1].is_prefix_of(old @speech)
  claim @speech[@speech.size - 1] == through(opener, closer)
  claim @speech.size == 1 or @speech[@speech.size - 2].from <= opener.at
  claim every span in (old @speech)[@speech.size - 1..] { span.from > opener.at }
  claim (old @faults).is_prefix_of(@faults)
  claim every fault in @faults[(old @faults).size..] {
    fault.quotation == through(opener, closer) and (fault.at == opener.at or fault.at == closer.at)
  }

  while @speech.last() is some(inner) and inner.from > opener.at { _ = @speech.pop() }
  @add_sound([opener, closer], through(opener, closer))
}

fn Quotations.add_unopened(edit self, closer: Mark) {
  from = max(closer.paragraph.from, @speech.last()?.to else 0)
  @add_broken(:unopened, closer, Span { from, to: closer.at + 1 })
}

// Whether the text is a line that could end a paragraph, with its line ending.
fn is_finished_line(text: [Char]) -> Bool {
  end = text.find('\n') else return false
  if not text[end..].all(c => c.is_space()) { return false }

  // Closing marks and markup may follow the stop.
  stop = markup.strip(text[..end])
      .last_where(c => not c.is_space() and c is not '"' | '”' | '\'' | '’' | ')')
    else return false
  stop is '.' | '!' | '?' | '…' | ':' | ';' or is_dash(stop)
}

// By custom, a speech goes on if its paragraph is left open and the next begins with a mark. In a
// scene of mixed layout, the two paragraphs may have been taken for two lines of one.
fn reopens(text: [Char], opener: Mark, next: Mark) -> Bool {
  if next.family != opener.family or next.role is not :opens | :either | :may_open { return false }
  if next.paragraph == opener.paragraph { return is_finished_line(text[opener.at..next.at]) }
  next.paragraph_index == opener.paragraph_index + 1 and next.begins_paragraph
}

// Returns the attribution that follows the last speech so far, if that's in this paragraph.
fn Quotations.last_attribution(self, text: [Char], paragraph: Span) -> Attribution? {
  speech = try @speech.last()
  if speech.from < paragraph.from {
    none
  } else {
    attributions.after(text[..paragraph.to], speech.to)
  }
}

// Returns the attribution after the speech that found[first] opens, if that closes in its
// paragraph.
fn closing_attribution(text: [Char], found: [Mark], nests: [Nest?], first: Size) -> Attribution? {
  :closed(closer) = ending(found, nests, first) else return none
  attributions.after(text[..found[closer].paragraph.to], found[closer].at + 1)
}

// Whether `next`, from the paragraph after the opener's, could have the opener's speaker.
fn Quotations.keeps_speaker(self, text: [Char], opener: Mark, next: Attribution?) -> Bool {
  attribution = next else return true
  not attributions.changes_speaker(@last_attribution(text, opener.paragraph), attribution)
}

// Whether the speech that `opener` leaves open goes on at found[next].
fn Quotations.goes_on(
  self,
  text: [Char],
  opener: Mark,
  found: [Mark],
  nests: [Nest?],
  next: Size,
) -> Bool {
  if next == found.size or not reopens(text, opener, found[next]) { return false }
  if attributions.is_swallowed_by(text[opener.at..found[next].at]) { return false }

  @keeps_speaker(text, opener, closing_attribution(text, found, nests, next))
}

// Returns the mark that closes a speech whose later paragraphs weren't reopened.
fn distant_closer(found: [Mark], family: marks.Family, from: Size) -> Int? {
  index = from + try found[from..].find_where(
    mark => mark.family == family and mark.role is :opens | :closes | :either
  )

  // The mark may close a later speech instead, which opens like a clipped word.
  closer = found[index]
  has_own_opener = found[from..index].any(mark => {
    mark.family == family and mark.paragraph == closer.paragraph and may_begin_speech(mark)
  })

  if closer.role is :closes and not has_own_opener { index } else { none }
}

// Returns a closing mark of the other family, if nothing after found[first] has opened it.
fn mismatched_closer(found: [Mark], first: Size) -> Int? {
  family = found[first].family
  index = first + try found[first..].find_where(
    mark => mark.family != family and mark.role is not :may_close | :may_elide
  )
  if found[index].role is :closes { index } else { none }
}

// Looks for an unclosed quotation inside a speech. Dialect is full of apostrophes, so a single mark
// is only trusted here if it's introduced as a quotation.
fn Quotations.check_inside(edit self, inner: [Mark], nests: [Nest?], closer: Mark) {
  proved require every mark in inner { mark.at < closer.at }
  proved require marks.are_in_order(inner)
  claim @speech == old @speech and (old @faults).is_prefix_of(@faults)
  claim if every mark in inner { mark.role is not :opens } { @faults == old @faults }
  claim every fault in @faults[(old @faults).size..] {
    (any mark in inner { mark.at == fault.at })
      and fault.quotation.from == fault.at < fault.quotation.to <= closer.at + 1
  }

  for index, mark in inner {
    is_opener = mark.role is :opens and (mark.family is :double or mark.is_introduced)

    // One that's in a nest is known to close, and following each would take too long in a deep one.
    if not is_opener or nests[index] is not none { continue }

    to = match ending(inner, nests, index) {
      :closed(_) => continue
      :interrupted(next) => inner[next].at
      :left_open(_) => closer.at + 1
    }

    @faults.push(Fault { breakage: :unclosed, at: mark.at, quotation: Span { from: mark.at, to } })
  }
}

// Adds the speech that found[first] opens, and returns the index of the first mark after it.
fn Quotations.follow(edit self, text: [Char], found: [Mark], nests: [Nest?], first: Size) -> Size {
  proved require are_real(found, text)
    and first < found.size
    and found[first].role is :opens | :either | :may_open
  proved require @accounts_for(text, found, first)
  claim first < result <= found.size and @accounts_for(text, found, result)
  claim @adds_after(old self, found[first].at)
  claim every last in 0..found.size {
    if is_tidy(found) and is_pair(found, first, last) {
      result == last + 1
        and @faults == old @faults
        and @speech == old @speech + [through(found[first], found[last])]
    }
  }

  var current = first
  loop {
    invariant first <= current < found.size and found[current].role is :opens | :either | :may_open
    invariant @accounts_for(text, found, current) and @adds_after(old self, found[first].at)
    invariant every last in 0..found.size {
      if is_pair(found, first, last) { current == first and self == old self }
    }

    opener = found[current]
    match ending(found, nests, current) {
      :closed(closer) => {
        @add_sound([opener, found[closer]], through(opener, found[closer]))
        @check_inside(found[current + 1..closer], nests[current + 1..closer], found[closer])
        return closer + 1
      }
      :interrupted(next) | :left_open(next)
          if mismatched_closer(found[..next], current) is some(closer) => {
        @add_broken(:mismatched, opener, through(opener, found[closer]))
        return closer + 1
      }
      :interrupted(next) | :left_open(next) if @goes_on(text, opener, found, nests, next) => {
        @add_sound([opener], Span { from: opener.at, to: found[next].at })
        current = next
      }
      :interrupted(next) => {
        @add_broken(:unclosed, opener, Span { from: opener.at, to: found[next].at })
        return next
      }
      :left_open(next) => {
        if distant_closer(found, opener.family, next) is some(closer) {
          @add_broken(:not_reopened, opener, through(opener, found[closer]))
          return closer + 1
        }

        @add_broken(:unclosed, opener, Span { from: opener.at, to: opener.paragraph.to })
        return next
      }
    }
  }
}

// A mark such as the one in 'Course is read as an opening one if it's among the `sequels`.
fn Quotations.role_at(
  self,
  text: [Char],
  found: [Mark],
  index: Size,
  sequels: Map<Int, Sequel>,
) -> marks.Role {
  mark = found[index]
  opens_long_speech = mark.role is :may_open
    and mark.may_begin_sentence
    and sequels.get(index) is some(sequel)
    and @keeps_speaker(text, mark, sequel.attribution)
  if opens_long_speech { :opens } else { mark.role }
}

fn pair_up(text: [Char], found: [Mark], nests: [Nest?], sequels: Map<Int, Sequel>) -> Quotations {
  proved require are_real(found, text)
  claim result.accounts_for(text, found, found.size)
  claim if is_tidy(found) and sequels.is_empty() {
    result.are_only_pairs(found) and result.has_pairs(found, found.size)
  }

  var quotations = Quotations {}, candidates = Candidates {}, lookahead = Lookahead {}
  var next: Size = 0
  while next < found.size {
    invariant next <= found.size and quotations.accounts_for(text, found, next)
    invariant lookahead.is_right(found, next) and candidates.are_waiting(found[..next], quotations)
    invariant if is_tidy(found) and sequels.is_empty() {
      quotations.are_only_pairs(found) and quotations.has_pairs(found, next)
    }

    mark = found[next]
    if candidates.best()?.paragraph != mark.paragraph { candidates = Candidates {} }

    role = quotations.role_at(text, found, next, sequels)
    match role {
      :opens
          if candidates.doubtful is some(opener)
            and opener.family == mark.family
            and lookahead.closer_past_dialect(found, next) is some(closer) => {
        quotations.add_enclosing(opener, found[closer])
        next = closer + 1
      }
      :opens | :either => next = quotations.follow(text, found, nests, next)
      :closes if candidates.best() is some(opener) and opener.family == mark.family => {
        quotations.add_enclosing(opener, mark)
        next += 1
      }
      :closes => {
        quotations.add_unopened(mark)
        next += 1
      }
      :may_open => {
        candidates.consider(mark, quotations)
        next += 1
      }
      :may_close | :may_elide => next += 1
    }

    if settles_candidates(role, mark.family) { candidates = Candidates {} }
  }

  quotations
}

// Whether each fault is at a mark that `other` reports too.
fn Quotations.reports_no_more_than(self, other: Quotations) -> Bool {
  claim if result and other.faults.is_empty() { @faults.is_empty() }

  reported = Set.of(other.faults.map(fault => fault.at))
  @faults.all(fault => reported.has(fault.at))
}

pub fn find(text: [Char], paragraphs: [Span]) -> Quotations {
  proved require spans.are_in_order(paragraphs)
  claim spans.are_in_order(result.speech)
  claim every span in result.speech { span.from < span.to <= text.size }

  spec all = marks.find(text, paragraphs)
  claim every index in 0..all.size { is_heard(result.speech, all, index) }
  claim result.hide_no_break(all) and result.point_to(all)
  claim if is_tidy(all) { result.faults.is_empty() }
  claim if is_tidy(all) and not may_end_long_speech(all) {
    result.are_only_pairs(all) and result.has_pairs(all, all.size)
  }

  // Taking 'Twas for the start of a long speech never gets a mark reported.
  claim every fault in result.faults {
    any earlier in pair_up(text, all, nesting.find(all), Map()).faults { earlier.at == fault.at }
  }

  found = marks.find(text, paragraphs)
  nests = nesting.find(found)
  plain = pair_up(text, found, nests, Map())
  if not found.any(mark => mark.may_begin_sentence) { return plain }

  // Marks are judged differently inside a speech, so a sound one there could come to be reported.
  with_sequels = pair_up(text, found, nests, find_sequels(text, found, nests, plain.speech))
  if with_sequels.reports_no_more_than(plain) { with_sequels } else { plain }
}
