// Finds the quotations that have others inside them, with double and single marks in turn. Each has
// to close in its paragraph, and so do all that are inside it.
//
// This decides no speech and reports nothing. It only tells quotes.ending which marks to pass over.
// That follows one quotation at a time, so it can't see for itself what encloses a mark, and trying
// each inner quotation in turn would take too long in a deep one.
import ./marks { Mark }
import ./spans { Span }

// Such a quotation. `reach` is where the last stray closing mark before it is, and nothing that
// opened before that can enclose it.
pub data Nest { span: Span, reach: Size }

// A quotation that's open, partway through a paragraph.
data Level {
  opener: Mark,
  has_inner: Bool = false,
  may_have_closed: Bool = false,  // It has, unless a surer mark or an inner quotation follows.
  is_doubtful: Bool = false,      // It may have been over before what seems to be inside it.
}

// Whether the marks after it could all belong to the quotation around it.
fn Level.may_be_over(self) -> Bool {
  may_be_apostrophe = @opener.role is :may_open or @opener.looks_like_dialect()
  @may_have_closed or (may_be_apostrophe and not @has_inner)
}

// Whether a mark that could be an apostrophe may close it, as the one in boys' can't in:
// "Get 'em. "Go," he said of the boys' dog.
fn Level.may_end_at(self, mark: Mark) -> Bool {
  if mark.role is :may_elide { return not @is_doubtful and not @opener.is_introduced }
  not (@is_doubtful and mark.may_be_possessive)
}

type Finder {
  levels: List<Level> = [],        // innermost last
  nests: Map<Size, Nest> = Map(),  // by where they begin
  reach: Size = 0,
}

fn Finder.open(edit self, opener: Mark) {
  if edit @levels.last() is some(outer) {
    if outer.may_be_over() and not opener.is_mid_sentence { outer.is_doubtful = true }
    outer.may_have_closed = false
  }

  @levels.push(Level { opener })
}

// Ends the innermost quotation at this mark, unless a later one does.
fn Finder.close(edit self, closer: Mark) {
  edit level = @levels[@levels.size - 1]
  level.may_have_closed = true
  if level.has_inner {
    from = level.opener.at
    @nests[from] = Nest { span: Span { from, to: closer.at + 1 }, reach: @reach }
  }
}

// Leaves the innermost quotation. If that's broken, then so are those around it.
fn Finder.leave(edit self) {
  level = @levels.pop() else panic("no quotation is open")
  if not level.may_be_over() { @levels.clear() }
  if level.may_have_closed and edit @levels.last() is some(outer) { outer.has_inner = true }
}

// Opens a quotation in place of the innermost.
fn Finder.replace(edit self, opener: Mark) {
  @leave()
  @open(opener)
}

// Whether a mark that isn't of the innermost quotation's family may close the one around that.
fn Finder.reaches_outer(self, mark: Mark) -> Bool {
  [.., _, inner] = @levels else return mark.role is :closes
  match mark.role {
    :closes => true
    :either => inner.may_be_over() or mark.follows_dash
    :may_close => inner.may_be_over()
    :opens | :may_open | :may_elide => false
  }
}

// found[index] is of the innermost quotation's own family.
fn Finder.take_own_mark(edit self, found: [Mark], index: Size) {
  mark = found[index]
  level = @levels[@levels.size - 1]
  match marks.effect_on(level.opener, found, index) {
    :closes => {
      @close(mark)
      @leave()
    }
    :may_close | :may_elide => if level.may_end_at(mark) { @close(mark) }
    :interrupts => @replace(mark)
    :may_interrupt => if level.is_doubtful { @replace(mark) }
    :dialect | :nothing => {}
  }
}

fn Finder.take_mark(edit self, found: [Mark], index: Size) {
  mark = found[index]
  if @levels.last() is some(inner) and inner.opener.family != mark.family and @reaches_outer(mark) {
    @leave()
  }

  level = @levels.last()
  if level?.opener.family == mark.family {
    @take_own_mark(found, index)
  } else if mark.role is :opens | :either
      or (mark.role is :may_open and level?.may_have_closed != true) {
    @open(mark)
  } else if mark.role is :closes {
    @reach = mark.at
  }
}

// Returns, for each mark, the innermost of those quotations that it's inside.
pub fn find(found: [Mark]) -> List<Nest?> {
  claim result.size == found.size

  var finder = Finder {}
  for index, mark in found {
    if finder.levels.last()?.opener.paragraph != mark.paragraph { finder.levels.clear() }
    if mark.is_backwards { finder.levels.clear() } else { finder.take_mark(found, index) }
  }

  // Most scenes have no nests.
  if finder.nests.is_empty() { return List.filled(found.size, none) }

  var innermost = List<Nest?>(), around = List<Nest>()
  for mark in found {
    while around.last() is some(nest) and nest.span.to <= mark.at + 1 { _ = around.pop() }
    innermost.push(around.last())
    if finder.nests.get(mark.at) is some(nest) { around.push(nest) }
  }

  innermost
}

// If found[at] is in a nest inside the quotation that found[first] opens, returns the first mark
// after that nest. `nests` is what `find` returned.
pub fn skip_inner(found: [Mark], nests: [Nest?], first: Size, at: Size) -> Int? {
  claim if result is some(after) {
    at < after <= found.size and found[after - 1].paragraph == found[at].paragraph
  }

  paragraph = found[at].paragraph
  nest = try nests[at]
  if found[first].at < nest.reach or nest.span.from <= found[first].at { return none }

  // A quotation that's in a nest of its own can't outlast that.
  if nests[first] is some(own) and own.span.to < nest.span.to { return none }

  rest = found[at + 1..]
  at + 1 + rest.partition_point(mark => mark.paragraph == paragraph and mark.at < nest.span.to)
}
