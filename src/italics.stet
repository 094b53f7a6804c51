// Finds the italics that mark a thought: *so*, _so_, <i>so</i> or <em>so</em>.
part proofs/italics

import ./letters { is_dash, is_word_char }
import ./markup
import ./spans { Span }

type Style = star | underscore | tag

data Marker {
  style: Style,
  span: Span,
  can_open: Bool,
  can_close: Bool,
  word_opener: Int? = none,  // If it's inside a word, where its opener would be, as in *un*happy.
  can_open_bold: Bool = false,
  can_close_bold: Bool = false,
  may_star_out: Bool = false,  // It's three stars after a letter, as in f***.
}

// Whether stars have made the text after the marker bold, given whether they had before it.
fn Marker.leaves_bold(self, was_bold: Bool) -> Bool {
  if was_bold { not @can_close_bold } else { @can_open_bold }
}

// Whether a star or an underscore begins a word, so that it plainly opens italics.
spec fn is_plain_opener(text: [Char], paragraph: Span, at: Int) -> Bool {
  paragraph.from <= at < paragraph.to - 1
    and text.get(at) is some('*' | '_')
    and (at == paragraph.from or text.get(at - 1) is some(' ' | '\n'))
    and text.get(at + 1) is some('A'..='Z' | 'a'..='z')
}

// Whether a thought includes `from`, and goes on through a marker or to the end of the paragraph.
spec fn is_thought_from(thoughts: [Span], text: [Char], paragraph: Span, from: Int) -> Bool {
  any thought in thoughts {
    thought.from <= from
      and (paragraph.to <= thought.to
        or (from + 1 < thought.to and ends_with_marker(thought, text)))
  }
}

spec fn begins_with_marker(thought: Span, text: [Char]) -> Bool {
  text.get(thought.from) is some('*' | '_' | '<')
}

spec fn ends_with_marker(thought: Span, text: [Char]) -> Bool {
  text.get(thought.to - 1) is some('*' | '_' | '>')
}

// Returns the stars, underscores or tag at `at`. They may neither open nor close italics, as in
// **bold**, snake_case or 2 * 3.
fn marker_at(text: [Char], paragraph: Span, at: Size) -> Marker? {
  require at < paragraph.to
  claim if result is some(marker) {
    at == marker.span.from < marker.span.to <= paragraph.to <= text.size
      and begins_with_marker(marker.span, text)
      and ends_with_marker(marker.span, text)
      and every later in at + 1..marker.span.to { not is_plain_opener(text, paragraph, later) }
  }

  claim if is_plain_opener(text, paragraph, at) {
    result is some(marker) and marker.only_opens() and marker.span.to == at + 1
  }

  rest = text[at..paragraph.to]
  if markup.tag_starting(rest) is some(tag) and tag.is_italic {
    span = Span { from: at, to: at + tag.text.size }
    return Marker { style: :tag, span, can_open: not tag.is_end, can_close: tag.is_end }
  }

  style: Style = match text[at] {
    '*' => :star
    '_' => :underscore
    else => return none
  }

  size = rest.find_where(c => c != text[at]) else rest.size
  before = text[paragraph.from..at].last() else ' '
  after = rest.get(size) else ' '
  is_italic = size is 1 | 3 and before != '\\'
  may_begin_here = before.is_space()
    or is_dash(before)
    or before is '"' | '“' | '\'' | '‘' | '(' | '[' | '*' | '_' | '>' | '…'
    or (not is_word_char(before) and is_word_char(after))

  is_bold = style is :star and size is 2 | 3 and before != '\\'
  may_open = may_begin_here and not after.is_space()
  may_close = not before.is_space() and not is_word_char(after)
  Marker {
    style,
    span: Span { from: at, to: at + size },
    can_open: is_italic and may_open,
    can_close: is_italic and may_close,
    can_open_bold: is_bold and may_open,
    can_close_bold: is_bold and may_close,
    may_star_out: is_bold and size == 3 and is_word_char(before) and not before.is_digit(),
    word_opener: if is_italic and is_word_char(before) and is_word_char(after) {
      at - letters.last_word(text[paragraph.from..at]).char_count() - size
    } else {
      none
    },
  }
}

data Opener {
  from: Size,
  is_single: Bool,                // They opened with one star or underscore.
  deadline: Size?,                // No marker after this can close them.
  may_have_closed: Bool = false,  // They end at a doubtful marker, unless a sure one follows.
}

// Whether the italics last to the end of their paragraph, if no marker closes them.
fn Opener.runs_on(self) -> Bool { @deadline is none and not @may_have_closed }

// Whether the marker may close these italics, as in *un*happy or *"Go*," he said. It may also be a
// stray, as in *F*ck it.* or *He said "f*** off" to me.*
fn is_doubtful_closer(marker: Marker, opener: Opener, speech: Span?) -> Bool {
  marker.word_opener == opener.from
    or (marker.can_close and not marker.can_open and opener.from < (speech?.from else 0))
}

// Whether the marker would close these italics, but may only be the rest of a word.
fn may_be_starred_out(marker: Marker, opener: Opener, is_bold: Bool) -> Bool {
  marker.may_star_out and marker.can_close and opener.is_single and not is_bold
}

// Returns which of the open italics a starred-out word may have closed. In *I think *oh f*** now.*
// it's counted against the outer, so that the whole thought lasts to the next star.
fn closed_by_starred_out(openers: [Opener], paragraph: Span) -> Size {
  if openers is [.., outer, inner]
      and outer.from >= paragraph.from
      and outer.runs_on()
      and inner.runs_on() {
    openers.size - 2
  } else {
    openers.size - 1
  }
}

type Finder {
  thoughts: List<Span> = [],
  openers: Map<Style, List<Opener>> = Map(),  // where each style is open, innermost last
}

// Adds a thought that ends after all the others, and merges it with any that it overlaps.
fn Finder.add(edit self, thought: Span) {
  proved require thought.from < thought.to and spans.are_in_order(@thoughts)
  proved require every earlier in @thoughts { earlier.from < earlier.to <= thought.to }
  claim identical(@openers, old @openers) and spans.are_in_order(@thoughts)
  claim @thoughts.last() is some(last) and last.from <= thought.from and last.to == thought.to
  claim every span in @thoughts {
    (old @thoughts).has(span)
      or (span.to == thought.to
        and span.from < span.to
        and (span.from == thought.from
          or any earlier in old @thoughts { earlier.from == span.from }))
  }

  claim every earlier in old @thoughts {
    @thoughts.has(earlier)
      or any span in @thoughts { span.from <= earlier.from and span.to == thought.to }
  }

  var from = thought.from
  while @thoughts.last() is some(last) and last.to > from {
    from = min(from, last.from)
    _ = @thoughts.pop()
  }

  @thoughts.push(Span { from, to: thought.to })
}

// Ends some open italics at a doubtful marker. A surer one may still close them, until `deadline`.
fn Finder.close_for_now(edit self, marker: Marker, index: Size, deadline: Size?) {
  proved require marker.span.from < marker.span.to and @is_before(marker.span.from)
  proved require index < @open(marker.style).size
  claim @is_before(marker.span.to) and @grows_from(old self, marker.span.to)
  claim every from in 0..marker.span.to {
    if @has_start(from) { (old self).has_start(from) }
  }

  claim every from in 0..marker.span.from {
    if (old self).is_open_at(from) { @is_open_at(from) or @runs_to(from, marker.span.to) }
  }

  edit openers = @openers.get(marker.style) else panic("no such italics are open")
  openers[index].may_have_closed = true
  openers[index].deadline = deadline
  @add(Span { from: openers[index].from, to: marker.span.to })
}

// `speech` is the one that the marker is in, and `is_bold` is whether it comes in bold text.
fn Finder.take_marker(edit self, marker: Marker, paragraph: Span, speech: Span?, is_bold: Bool) {
  proved require marker.span.from < marker.span.to
    and paragraph.from <= marker.span.from
    and @is_before(marker.span.from)
  claim @is_before(marker.span.to)
  claim @grows_from(old self, marker.span.to)
  claim every from in 0..marker.span.to {
    if @has_start(from) { from == marker.span.from or (old self).has_start(from) }
  }

  claim every from in paragraph.from..marker.span.from {
    if (old self).is_open_at(from) { @is_open_at(from) or @runs_to(from, marker.span.to) }
  }

  claim if marker.only_opens() and speech is none { @is_open_at(marker.span.from) }

  edit openers = @openers.get_or_insert(marker.style, [])

  // Italics that open in a speech end with it, though their marker may be just outside: "*Go,"*
  spec earlier = openers
  while openers.last()?.deadline is some(end) and end < marker.span.from {
    invariant openers.is_prefix_of(earlier)
    invariant every i in openers.size..earlier.size { earlier[i].deadline is not none }

    _ = openers.pop()
  }

  // A marker that could do either doesn't close italics from outside its paragraph or its speech.
  edge = max(paragraph.from, speech?.from else 0)
  if openers.last() is some(opener) and is_doubtful_closer(marker, opener, speech) {
    if opener.may_have_closed { return }

    deadline = if marker.word_opener is none { some(paragraph.to) } else { opener.deadline }
    @close_for_now(marker, openers.size - 1, deadline)
  } else if openers.last() is some(opener) and may_be_starred_out(marker, opener, is_bold) {
    index = closed_by_starred_out(openers, paragraph)
    @close_for_now(marker, index, openers[index].deadline else paragraph.to)
  } else if marker.can_close
      and openers.last()?.from is some(from)
      and (from >= edge or not marker.can_open) {
    prove earlier == (old self).open(marker.style) and earlier[openers.size - 1].from == from
    prove (old self).has_start(from)
    _ = openers.pop()
    spec left = openers
    @add(Span { from, to: marker.span.to })
    prove @runs_to(from, marker.span.to) and @open(marker.style) == left
  } else if marker.can_open {
    // A paragraph that opens its own italics isn't inside an earlier paragraph's.
    if marker.span.from == paragraph.from { openers.clear() }
    is_single = marker.span.to == marker.span.from + 1
    openers.push(Opener { from: marker.span.from, is_single, deadline: speech?.to })
    prove every style: Style {
      if style != marker.style { @open(style) == (old self).open(style) }
    }

    prove earlier == (old self).open(marker.style)
    prove if marker.span.from != paragraph.from {
      every i, opener in earlier {
        if opener.deadline is none { @open(marker.style).get(i) == opener }
      }
    }
  }
}

// Italics that are still open last at least to the end of the paragraph that they began in, unless
// they began in a speech or may have closed.
fn Finder.end_paragraph(edit self, paragraph: Span) {
  proved require @is_before(paragraph.to)
  claim @is_before(paragraph.to) and @grows_from(old self, paragraph.to)
  claim every from in 0..paragraph.to {
    if @has_start(from) { (old self).has_start(from) }
  }

  claim every from in paragraph.from..paragraph.to {
    if (old self).is_open_at(from) { @runs_to(from, paragraph.to) }
  }

  for done, style in Style.all {
    invariant identical(@openers, old @openers)
    invariant every earlier in Style.all[..done] {
      every opener in @open(earlier) {
        if opener.from >= paragraph.from and opener.runs_on() {
          @runs_to(opener.from, paragraph.to)
        }
      }
    }

    openers = @openers.get(style) else continue
    own = openers[openers.partition_point(opener => opener.from < paragraph.from)..]
    from = own.first_where(opener => opener.runs_on())?.from else continue
    @add(Span { from, to: paragraph.to })
  }
}

// Returns the thoughts in order, with their markers.
pub fn find(text: [Char], paragraphs: [Span], speech: [Span]) -> List<Span> {
  proved require spans.are_in_order(paragraphs)
  claim spans.are_in_order(result)

  // Nothing is thought unless it's marked, and what's plainly marked outside speech is thought.
  claim every thought in result {
    thought.from < thought.to
      and begins_with_marker(thought, text)
      and (ends_with_marker(thought, text)
        or any paragraph in paragraphs { paragraph.to == thought.to })
  }

  claim every paragraph in paragraphs {
    every at in paragraph.from..paragraph.to {
      if is_plain_opener(text, paragraph, at) and not spans.covers(speech, at) {
        is_thought_from(result, text, paragraph, at)
      }
    }
  }

  var finder = Finder {}
  for index, paragraph in paragraphs {
    var at = paragraph.from, is_bold = false
    while at < paragraph.to {
      invariant paragraph.from <= at <= paragraph.to and finder.is_before(at)
      invariant finder.is_marked(text, paragraphs)
      invariant finder.misses_none(text, paragraphs[..index], speech)
      invariant every from in paragraph.from..at {
        if is_plain_opener(text, paragraph, from) and not spans.covers(speech, from) {
          finder.is_open_at(from) or is_thought_from(finder.thoughts, text, paragraph, from)
        }
      }

      if marker_at(text, paragraph, at) is some(marker) {
        around = spans.around(speech, at)
        finder.take_marker(marker, paragraph, around, is_bold)
        if around is none { is_bold = marker.leaves_bold(is_bold) }
        at = marker.span.to
      } else {
        at += 1
      }
    }

    finder.end_paragraph(paragraph)
  }

  finder.thoughts
}
