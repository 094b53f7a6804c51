// Finds the italics that mark a thought: *so*, _so_, <i>so</i> or <em>so</em>.
import ./letters { is_dash, is_word_char }
import ./markup
import ./spans { Span }

type Style = star | underscore | tag
data Marker { style: Style, span: Span, can_open: Bool, can_close: Bool }

// Returns the stars, underscores or tag at `at`. They may neither open nor close italics, as in
// **bold**, snake_case or 2 * 3.
fn marker_at(text: [Char], paragraph: Span, at: Size) -> Marker? {
  rest = text[at..paragraph.to]
  if markup.tag_starting(rest) is some(tag) and tag.is_italic {
    span = Span { from: at, to: at + tag.text.size }
    return Marker { style: :tag, span, can_open: not tag.is_end, can_close: tag.is_end }
  }

  style: Style = match text[at] {
    '*' => :star
    '_' => :underscore
    else => return none
  }

  size = rest.find_where(c => c != text[at]) else rest.size
  before = text[paragraph.from..at].last() else ' '
  after = rest.get(size) else ' '
  is_italic = size is 1 | 3 and before != '\\'
  may_begin_here = before.is_space()
    or is_dash(before)
    or before is '"' | '“' | '\'' | '‘' | '(' | '[' | '*' | '_' | '>' | '…'
    or (not is_word_char(before) and is_word_char(after))

  Marker {
    style,
    span: Span { from: at, to: at + size },
    can_open: is_italic and may_begin_here and not after.is_space(),
    can_close: is_italic and not before.is_space() and not is_word_char(after),
  }
}

// `speech_end` is where the speech ends, if the italics opened inside one.
data Opener { from: Size, speech_end: Size? }

type Finder {
  thoughts: List<Span> = [],
  openers: Map<Style, List<Opener>> = Map(),  // where each style is open, innermost last
}

// Adds a thought that ends after all the others, and merges it with any that it overlaps.
fn Finder.add(edit self, thought: Span) {
  var from = thought.from
  while @thoughts.last() is some(last) and last.to > from {
    from = min(from, last.from)
    _ = @thoughts.pop()
  }

  @thoughts.push(Span { from, to: thought.to })
}

fn speech_at(speech: [Span], at: Size) -> Span? {
  span = try speech.get(speech.partition_point(span => span.to <= at))
  if span.from <= at { span } else { none }
}

// `speech` is the one that the marker is in.
fn Finder.take_marker(edit self, marker: Marker, paragraph: Span, speech: Span?) {
  edit openers = @openers.get_or_insert(marker.style, [])

  // Italics that open in a speech end with it, though their marker may be just outside: "*Go,"*
  while openers.last()?.speech_end is some(end) and end < marker.span.from { _ = openers.pop() }

  // A marker that could do either doesn't close italics from outside its paragraph or its speech.
  edge = max(paragraph.from, speech?.from else 0)
  if marker.can_close
      and openers.last()?.from is some(from)
      and (from >= edge or not marker.can_open) {
    _ = openers.pop()
    @add(Span { from, to: marker.span.to })
  } else if marker.can_open {
    // A paragraph that opens its own italics isn't inside an earlier paragraph's.
    if marker.span.from == paragraph.from { openers.clear() }
    openers.push(Opener { from: marker.span.from, speech_end: speech?.to })
  }
}

// Italics that are still open last at least to the end of the paragraph that they began in, unless
// they began in a speech.
fn Finder.end_paragraph(edit self, paragraph: Span) {
  for style in Style.all {
    openers = @openers.get(style) else continue
    own = openers[openers.partition_point(opener => opener.from < paragraph.from)..]
    from = own.first_where(opener => opener.speech_end is none)?.from else continue
    @add(Span { from, to: paragraph.to })
  }
}

// Returns the thoughts in order, with their markers.
pub fn find(text: [Char], paragraphs: [Span], speech: [Span]) -> List<Span> {
  var finder = Finder {}
  for paragraph in paragraphs {
    var at = paragraph.from
    while at < paragraph.to {
      if marker_at(text, paragraph, at) is some(marker) {
        finder.take_marker(marker, paragraph, speech_at(speech, at))
        at = marker.span.to
      } else {
        at += 1
      }
    }

    finder.end_paragraph(paragraph)
  }

  finder.thoughts
}
