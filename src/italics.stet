// Finds the italics that mark a thought: *so*, _so_, <i>so</i> or <em>so</em>.
part markers, rules/italics, proofs/italics

import ./letters { is_dash, is_word_char }
import ./markup
import ./spans { Span }

type State =
  | open                          // If nothing closes them, they end with their paragraph.
  | in_speech(end: Size)          // They end with it, or at a marker just outside: "*Go,"*
  | closed_for_now(until: Size?)  // They end at a doubtful marker, unless a sure one follows.

// Italics that a later marker may close.
data Opener {
  from: Size,
  is_single: Bool,  // They opened with one star or underscore.
  state: State,
}

fn Opener.runs_on(self) -> Bool { @state is :open }

// Returns the last place where a marker could close them, if there's a limit.
fn Opener.last_chance(self) -> Size? {
  match @state {
    :open => none
    :in_speech(end) => end
    :closed_for_now(until) => until
  }
}

// Whether the marker may close these italics, as in *un*happy or *"Go*," he said. It may also be a
// stray, as in *F*ck it.* or *He said "f*** off" to me.*
fn is_doubtful_closer(marker: Marker, opener: Opener, speech: Span?) -> Bool {
  match marker.role {
    :inside_word(from) => from == opener.from
    :closes | :starred_out => opener.from < (speech?.from else 0)
    :opens | :either | :stray => false
  }
}

// Whether the marker would close these italics, but may only be the rest of a word.
fn may_be_starred_out(marker: Marker, opener: Opener, is_bold: Bool) -> Bool {
  marker.role is :starred_out and opener.is_single and not is_bold
}

// Returns which of the open italics a starred-out word may have closed. In *I think *oh f*** now.*
// it's counted against the outer, so that the whole thought lasts to the next star.
fn closed_by_starred_out(openers: [Opener], paragraph: Span) -> Size {
  if openers is [.., outer, inner]
      and outer.from >= paragraph.from
      and outer.runs_on()
      and inner.runs_on() {
    openers.size - 2
  } else {
    openers.size - 1
  }
}

// What a marker does to the italics of its own style.
type Action =
  | open
  | close  // the innermost
  | close_for_now(index: Size, until: Size?)
  | ignore

// `speech` is the one that the marker is in, and `is_bold` is whether it comes in bold text.
fn action_for(
  marker: Marker,
  openers: [Opener],
  paragraph: Span,
  speech: Span?,
  is_bold: Bool,
) -> Action {
  claim if result is :close { not openers.is_empty() }
  claim if result is :close_for_now(index, _) { index < openers.size }
  claim if marker.only_opens() { result is :open }

  if openers.last() is some(opener) {
    if is_doubtful_closer(marker, opener, speech) {
      if opener.state is :closed_for_now(_) { return :ignore }

      until = if marker.role is :inside_word(_) { opener.last_chance() } else { some(paragraph.to) }
      return :close_for_now(openers.size - 1, until)
    }

    if may_be_starred_out(marker, opener, is_bold) {
      index = closed_by_starred_out(openers, paragraph)
      return :close_for_now(index, openers[index].last_chance() else paragraph.to)
    }

    // A marker that could do either doesn't close italics from outside its paragraph or its speech.
    is_near = opener.from >= max(paragraph.from, speech?.from else 0)
    if marker.can_close() and (is_near or not marker.can_open()) { return :close }
  }

  if marker.can_open() { :open } else { :ignore }
}

type Finder {
  thoughts: List<Span> = [],
  openers: Map<Style, List<Opener>> = Map(),  // where each style is open, innermost last
}

fn Finder.openers_of(self, style: Style) -> [Opener] {
  if @openers.get(style) is some(openers) { openers } else { [] }
}

// Adds a thought that ends after all the others, and merges it with any that it overlaps.
fn Finder.add(edit self, thought: Span) {
  proved require thought.from < thought.to and spans.are_in_order(@thoughts)
  proved require every earlier in @thoughts { earlier.from < earlier.to <= thought.to }
  claim identical(@openers, old @openers) and spans.are_in_order(@thoughts)
  claim @thoughts.last() is some(last) and last.from <= thought.from and last.to == thought.to
  claim every span in @thoughts {
    (old @thoughts).has(span)
      or (span.to == thought.to
        and span.from < span.to
        and (span.from == thought.from
          or any earlier in old @thoughts { earlier.from == span.from }))
  }

  claim every earlier in old @thoughts {
    @thoughts.has(earlier)
      or any span in @thoughts { span.from <= earlier.from and span.to == thought.to }
  }

  var from = thought.from
  while @thoughts.last() is some(last) and last.to > from {
    from = min(from, last.from)
    _ = @thoughts.pop()
  }

  @thoughts.push(Span { from, to: thought.to })
}

// Forgets the innermost italics of the marker's style, for as long as it's too late to close them.
fn Finder.expire(edit self, marker: Marker) {
  proved require @is_before(marker.span.from)
  claim @is_before(marker.span.from) and @thoughts == old @thoughts
  claim @adds_no_start(old self, marker.span.to)
  claim every from in 0..marker.span.from {
    if (old self).is_open_at(from) { @is_open_at(from) }
  }

  edit openers = @openers.get(marker.style) else return
  spec earlier = openers
  while openers.last()?.last_chance() is some(end) and end < marker.span.from {
    invariant openers.is_prefix_of(earlier)
    invariant every i in openers.size..earlier.size { not earlier[i].runs_on() }

    _ = openers.pop()
  }

  prove earlier == (old self).openers_of(marker.style)
  prove every i, opener in earlier {
    if opener.runs_on() { @openers_of(marker.style).get(i) == opener }
  }
}

fn Finder.open(edit self, marker: Marker, paragraph: Span, speech: Span?) {
  proved require marker.span.from < marker.span.to and @is_before(marker.span.from)
  claim @is_before(marker.span.to) and @thoughts == old @thoughts
  claim every from in 0..marker.span.to {
    if @has_start(from) { from == marker.span.from or (old self).has_start(from) }
  }

  claim every from in paragraph.from..marker.span.from {
    if (old self).is_open_at(from) { @is_open_at(from) }
  }

  claim if speech is none { @is_open_at(marker.span.from) }

  edit openers = @openers.get_or_insert(marker.style, [])

  // A paragraph that opens its own italics isn't inside an earlier paragraph's.
  if marker.span.from == paragraph.from { openers.clear() }
  openers.push(Opener {
    from: marker.span.from,
    is_single: marker.span.to == marker.span.from + 1,
    state: if speech is some(around) { :in_speech(around.to) } else { :open },
  })

  prove if marker.span.from != paragraph.from {
    every i, opener in (old self).openers_of(marker.style) {
      @openers_of(marker.style).get(i) == opener
    }
  }
}

// Ends the innermost italics of the marker's style.
fn Finder.close(edit self, marker: Marker) {
  proved require marker.span.from < marker.span.to and @is_before(marker.span.from)
  proved require not @openers_of(marker.style).is_empty()
  claim @only_closes(old self, marker)

  edit openers = @openers.get(marker.style) else panic("no such italics are open")
  from = openers.pop()?.from else panic("no such italics are open")
  @add(Span { from, to: marker.span.to })
}

// Ends some open italics at a doubtful marker. A surer one may still close them, up to `until`.
fn Finder.close_for_now(edit self, marker: Marker, index: Size, until: Size?) {
  proved require marker.span.from < marker.span.to and @is_before(marker.span.from)
  proved require index < @openers_of(marker.style).size
  claim @only_closes(old self, marker)

  edit openers = @openers.get(marker.style) else panic("no such italics are open")
  openers[index].state = :closed_for_now(until)
  @add(Span { from: openers[index].from, to: marker.span.to })
}

fn Finder.take_marker(edit self, marker: Marker, paragraph: Span, speech: Span?, is_bold: Bool) {
  proved require marker.span.from < marker.span.to
    and paragraph.from <= marker.span.from
    and @is_before(marker.span.from)
  claim @is_before(marker.span.to)
  claim @grows_from(old self, marker.span.to)
  claim every from in 0..marker.span.to {
    if @has_start(from) { from == marker.span.from or (old self).has_start(from) }
  }

  claim every from in paragraph.from..marker.span.from {
    if (old self).is_open_at(from) { @is_open_at(from) or @runs_to(from, marker.span.to) }
  }

  claim if marker.only_opens() and speech is none { @is_open_at(marker.span.from) }

  if not marker.emphasis.is_italic { return }

  @expire(marker)
  match action_for(marker, @openers_of(marker.style), paragraph, speech, is_bold) {
    :open => @open(marker, paragraph, speech)
    :close => @close(marker)
    :close_for_now(index, until) => @close_for_now(marker, index, until)
    :ignore => {}
  }
}

// Italics that are still open last at least to the end of the paragraph that they began in, unless
// they began in a speech or may have closed.
fn Finder.end_paragraph(edit self, paragraph: Span) {
  proved require @is_before(paragraph.to)
  claim @is_before(paragraph.to) and @grows_from(old self, paragraph.to)
  claim @adds_no_start(old self, paragraph.to)
  claim every from in paragraph.from..paragraph.to {
    if (old self).is_open_at(from) { @runs_to(from, paragraph.to) }
  }

  for done, style in Style.all {
    invariant every earlier in Style.all[..done] {
      every opener in @openers_of(earlier) {
        if opener.from >= paragraph.from and opener.runs_on() {
          @runs_to(opener.from, paragraph.to)
        }
      }
    }

    openers = @openers_of(style)
    own = openers[openers.partition_point(opener => opener.from < paragraph.from)..]
    from = own.first_where(opener => opener.runs_on())?.from else continue
    @add(Span { from, to: paragraph.to })
  }
}

// Returns the thoughts in order, with their markers.
pub fn find(text: [Char], paragraphs: [Span], speech: [Span]) -> List<Span> {
  proved require spans.are_in_order(paragraphs)
  claim spans.are_in_order(result)

  // Nothing is thought unless it's marked, and what's plainly marked outside speech is thought.
  claim every thought in result {
    thought.from < thought.to
      and begins_with_marker(thought, text)
      and (ends_with_marker(thought, text)
        or any paragraph in paragraphs { paragraph.to == thought.to })
  }

  claim every paragraph in paragraphs {
    every at in paragraph.from..paragraph.to {
      if is_plain_opener(text, paragraph, at) and not spans.covers(speech, at) {
        is_thought_from(result, text, paragraph, at)
      }
    }
  }

  var finder = Finder {}
  for index, paragraph in paragraphs {
    var at = paragraph.from, is_bold = false
    while at < paragraph.to {
      invariant paragraph.from <= at <= paragraph.to and finder.is_before(at)
      invariant finder.is_marked(text, paragraphs)
      invariant finder.misses_none(text, paragraphs[..index], speech)
      invariant every from in paragraph.from..at {
        if is_plain_opener(text, paragraph, from) and not spans.covers(speech, from) {
          finder.is_open_at(from) or is_thought_from(finder.thoughts, text, paragraph, from)
        }
      }

      if marker_at(text, paragraph, at) is some(marker) {
        around = spans.around(speech, at)
        finder.take_marker(marker, paragraph, around, is_bold)
        if around is none { is_bold = marker.leaves_bold(is_bold) }
        at = marker.span.to
      } else {
        at += 1
      }
    }

    finder.end_paragraph(paragraph)
  }

  finder.thoughts
}
