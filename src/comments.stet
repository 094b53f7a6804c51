// Takes writers' comments, such as <!-- Too slow? -->, out of a scene. Its notes are already gone,
// so a note is never a comment and can't end one.
part rules/comments, proofs/comments

import ./block_quotes
import ./omissions { Omission }
import ./spans { Span }

const opening: List<Char> = "<!--".char_list()
const closing: List<Char> = "-->".char_list()

// A comment, or a whole line that has nothing else to read.
pub data Comment {
  at: Size,    // where it was taken from, in the text without comments
  from: Size,  // where it begins, in the text with them
  text: List<Char>,
}

pub Comment is Omission {
  fn position(self) -> Size { @at }
  fn chars(self) -> [Char] { @text }
}

// Returns where the marker next begins, from `start` on.
fn find_marker(text: [Char], marker: [Char], start: Size) -> Size? {
  claim if result is some(at) { start <= at < text.size and text[at..].starts_with(marker) }
  claim every at in start..(result else text.size) { not text[at..].starts_with(marker) }

  first = marker[0]
  for at in start..text.size {
    if text[at] == first and text[at..].starts_with(marker) { return at }
  }

  none
}

fn find(text: [Char]) -> List<Span> {
  claim spans.are_in_order(result) and every span in result { is_comment(text, span) }
  claim every at in 0..text.size { not could_begin(text, at) or spans.covers(result, at) }

  var found = List<Span>(), to = 0
  while find_marker(text, opening, to) is some(from) {
    invariant spans.are_in_order(found)
      and every span in found { is_comment(text, span) and span.to <= to }
    invariant every at in 0..to { not could_begin(text, at) or spans.covers(found, at) }

    // If this one isn't closed, then nor is any later one.
    end = find_marker(text, closing, from + opening.size) else break
    to = end + closing.size
    found.push(Span { from, to })
  }

  found
}

// Whether the line has only space and block-quote markers, apart from its comments.
fn is_emptied(text: [Char], line: Span, inside: [Span]) -> Bool {
  claim if result {
    every at in line.from..line.to {
      spans.covers(inside, at) or text[at].is_space() or text[at] == '>'
    }
  }

  var from = line.from
  for comment in inside {
    if not block_quotes.is_space_and_markers(text[from..comment.from]) { return false }
    from = comment.to
  }

  block_quotes.is_space_and_markers(text[from..line.to])
}

// Puts a whole line in place of its comments, wherever they leave it with nothing to read. A line
// ending inside a comment doesn't end a line.
fn with_emptied_lines(text: [Char], found: [Span]) -> List<Span> {
  proved require spans.are_in_order(found)

  // No comment is kept, and no prose is lost.
  claim every at in 0..text.size { not spans.covers(found, at) or spans.covers(result, at) }
  claim every at in 0..text.size {
    not spans.covers(result, at)
      or spans.covers(found, at)
      or text[at].is_space()
      or text[at] == '>'
  }

  claim if found.is_empty() { result.is_empty() }

  var left_out = List<Span>(), first = 0
  for index, comment in found {
    invariant first <= index and (index < found.size or first == index)
    invariant every at in 0..text.size {
      not spans.covers(found[..first], at) or spans.covers(left_out, at)
    }

    next = found.get(index + 1)
    ending = text[comment.to..next?.from else text.size].find('\n')
    if ending is none and next is not none { continue }

    inside = found[first..index + 1]
    line = Span {
      from: (text[..found[first].from].find_last('\n') else -1) + 1,
      to: if ending is some(offset) { comment.to + offset + 1 } else { text.size },
    }

    if is_emptied(text, line, inside) { left_out.push(line) } else { left_out.extend(inside) }
    first = index + 1
  }

  left_out
}

// Returns the text that's left, and what was taken out of it.
pub fn take_out(text: [Char]) -> (List<Char>, List<Comment>) {
  claim is_parted(text, result.0, result.1)
  spec left_out = with_emptied_lines(text, find(text))
  claim result.1.size == left_out.size and every i, span in left_out {
    result.1[i].from == span.from and result.1[i].end() == span.to
  }

  claim if every at in 0..text.size { not could_begin(text, at) } {
    result.0 == text and result.1.is_empty()
  }

  var left = List<Char>(), taken = List<Comment>(), from = 0
  for span in with_emptied_lines(text, find(text)) {
    // The text so far is parted, and ends with the last comment.
    invariant from <= text.size and is_parted(text[..from], left, taken)
    invariant from == (taken.last()?.end() else 0) and left.size == (taken.last()?.at else 0)

    left.extend(text[from..span.from])
    taken.push(Comment { at: left.size, from: span.from, text: copy text[span.from..span.to] })
    from = span.to
  }

  left.extend(text[from..])
  (left, taken)
}

// Returns where a character of the text that's left was, before the comments were taken out.
pub fn position_with(taken: [Comment], at: Size) -> Size {
  last = taken[..taken.partition_point(comment => comment.at <= at)].last() else return at
  last.from + last.text.size + (at - last.at)
}

// Returns where a position has moved to. One inside a comment moves to where that was taken from.
pub fn position_without(taken: [Comment], at: Size) -> Size {
  last = taken[..taken.partition_point(comment => comment.from <= at)].last() else return at
  last.at + max(at - last.from - last.text.size, 0)
}

// A character is found again where it was written, which is past just the comments before it.
pub proof fn positions_are_right(text: [Char], left: [Char], taken: [Comment], at: Size) {
  require is_parted(text, left, taken) and at < left.size

  claim if position_with(taken, at) returns was_at {
    was_at == at + taken.filter(comment => comment.at <= at).sum(comment => comment.text.size)
      and text.get(was_at) == left[at]
  }

  spec count = taken.partition_point(comment => comment.at <= at)
  prove taken.filter(comment => comment.at <= at) == taken[..count]
  sizes_add_up(taken[..count])
  is_past_comments(left, taken, count, at)
}

// What was before a character, such as a note, is still before it, and what was after is still
// after.
pub proof fn order_is_kept(text: [Char], left: [Char], taken: [Comment], other: Size, at: Size) {
  require is_parted(text, left, taken)

  claim if position_without(taken, other) returns moved
      and position_with(taken, at) returns was_at {
    (moved <= at) == (other <= was_at)
  }

  are_apart(taken, left.size)
}
