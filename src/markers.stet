// Reads the markers of italics and bold, and judges from their neighbours whether they open or
// close.
part of italics

type Style = star | underscore | tag

table Emphasis | is_italic: Bool | is_bold: Bool {
  plain        | false           | false
  italic       | true            | false
  bold         | false           | true
  both         | true            | true
}

type Role =
  | opens
  | closes
  | either
  | starred_out               // three stars after a letter, which close or are part of f***
  | inside_word(opener: Int)  // as in *un*happy, which closes only what opened with its word
  | stray                     // as in 2 * 3

data Marker { style: Style, span: Span, emphasis: Emphasis, role: Role }

fn Marker.can_open(self) -> Bool { @role is :opens | :either }

fn Marker.can_close(self) -> Bool { @role is :closes | :either | :starred_out }

// Whether stars have made the text after the marker bold, given whether they had before it.
fn Marker.leaves_bold(self, was_bold: Bool) -> Bool {
  if not @emphasis.is_bold { return was_bold }
  if was_bold { not @can_close() } else { @can_open() }
}

// `size` is how many stars or underscores there are. Only bold that's in stars is tracked, since
// only that can be closed by the end of a starred-out word.
table emphasis_of(style: Style, size: Int) -> Emphasis {
  :star | 3      => :both
  :star | 2      => :bold
  _     | 1 or 3 => :italic
  _     | _      => :plain
}

// `earlier` is the paragraph as far as the stars or underscores at `span`, and `after` follows
// them.
fn role_of(earlier: [Char], span: Span, after: Char, emphasis: Emphasis) -> Role {
  before = earlier.last() else ' '
  if is_word_char(before) {
    if not is_word_char(after) {
      return if emphasis is :both and not before.is_digit() { :starred_out } else { :closes }
    }

    if not emphasis.is_italic { return :stray }
    word_from = span.from - letters.last_word(earlier).char_count()
    return :inside_word(opener: word_from - (span.to - span.from))
  }

  if is_word_char(after) { return :opens }
  if before.is_space() {
    return if after.is_space() { :stray } else { :opens }
  }

  may_begin_here =
    is_dash(before) or before is '"' | '“' | '\'' | '‘' | '(' | '[' | '*' | '_' | '>' | '…'
  if may_begin_here and not after.is_space() { :either } else { :closes }
}

// Returns the stars, underscores or tag at `at`. They may neither open nor close italics, as in
// **bold**, snake_case or 2 * 3.
fn marker_at(text: [Char], paragraph: Span, at: Size) -> Marker? {
  require at < paragraph.to
  claim if result is some(marker) {
    at == marker.span.from < marker.span.to <= paragraph.to <= text.size
      and begins_with_marker(marker.span, text)
      and ends_with_marker(marker.span, text)
      and every later in at + 1..marker.span.to { not is_plain_opener(text, paragraph, later) }
  }

  claim if is_plain_opener(text, paragraph, at) {
    result is some(marker) and marker.only_opens() and marker.span.to == at + 1
  }

  rest = text[at..paragraph.to]
  if markup.tag_starting(rest) is some(tag) and tag.is_italic {
    span = Span { from: at, to: at + tag.text.size }
    return Marker {
      style: :tag,
      span,
      emphasis: :italic,
      role: if tag.is_end { :closes } else { :opens },
    }
  }

  style: Style = match text[at] {
    '*' => :star
    '_' => :underscore
    else => return none
  }

  size = rest.find_where(c => c != text[at]) else rest.size
  span = Span { from: at, to: at + size }
  earlier = text[paragraph.from..at]
  emphasis: Emphasis = if earlier.last() == '\\' { :plain } else { emphasis_of(style, size) }
  Marker { style, span, emphasis, role: role_of(earlier, span, rest.get(size) else ' ', emphasis) }
}
