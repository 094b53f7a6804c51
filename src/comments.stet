// Takes writers' comments, such as <!-- Too slow? -->, out of a scene. Its notes are already gone,
// so a note is never a comment and can't end one.
import ./block_quotes
import ./omissions { Omission }
import ./spans { Span }

const opening: List<Char> = "<!--".char_list()
const closing: List<Char> = "-->".char_list()

// A comment, or a whole line that has nothing else to read.
pub data Comment {
  at: Size,    // where it was taken from, in the text without comments
  from: Size,  // where it begins, in the text with them
  text: List<Char>,
}

pub Comment is Omission {
  fn position(self) -> Size { @at }
  fn chars(self) -> [Char] { @text }
}

// Returns where the marker next begins, from `start` on.
fn find_marker(text: [Char], marker: [Char], start: Size) -> Size? {
  first = marker[0]
  for at in start..text.size {
    if text[at] == first and text[at..].starts_with(marker) { return at }
  }

  none
}

fn find(text: [Char]) -> List<Span> {
  var found = List<Span>(), to = 0
  while find_marker(text, opening, to) is some(from) {
    // If this one isn't closed, then nor is any later one.
    end = find_marker(text, closing, from + opening.size) else break
    to = end + closing.size
    found.push(Span { from, to })
  }

  found
}

// Whether the line has only space and block-quote markers, apart from its comments.
fn is_emptied(text: [Char], line: Span, inside: [Span]) -> Bool {
  var from = line.from
  for comment in inside {
    if not block_quotes.is_space_and_markers(text[from..comment.from]) { return false }
    from = comment.to
  }

  block_quotes.is_space_and_markers(text[from..line.to])
}

// Puts a whole line in place of its comments, wherever they leave it with nothing to read. A line
// ending inside a comment doesn't end a line.
fn with_emptied_lines(text: [Char], found: [Span]) -> List<Span> {
  var left_out = List<Span>(), first = 0
  for index, comment in found {
    next = found.get(index + 1)
    ending = text[comment.to..next?.from else text.size].find('\n')
    if ending is none and next is not none { continue }

    inside = found[first..index + 1]
    line = Span {
      from: (text[..found[first].from].find_last('\n') else -1) + 1,
      to: if ending is some(offset) { comment.to + offset + 1 } else { text.size },
    }

    if is_emptied(text, line, inside) { left_out.push(line) } else { left_out.extend(inside) }
    first = index + 1
  }

  left_out
}

// Returns the text that's left, and what was taken out of it.
pub fn take_out(text: [Char]) -> (List<Char>, List<Comment>) {
  var left = List<Char>(), taken = List<Comment>(), from = 0
  for span in with_emptied_lines(text, find(text)) {
    left.extend(text[from..span.from])
    taken.push(Comment { at: left.size, from: span.from, text: copy text[span.from..span.to] })
    from = span.to
  }

  left.extend(text[from..])
  (left, taken)
}

// Returns where a character of the text that's left was, before the comments were taken out.
pub fn position_with(taken: [Comment], at: Size) -> Size {
  last = taken[..taken.partition_point(comment => comment.at <= at)].last() else return at
  last.from + last.text.size + (at - last.at)
}

// Returns where a position has moved to. One inside a comment moves to where that was taken from.
pub fn position_without(taken: [Comment], at: Size) -> Size {
  last = taken[..taken.partition_point(comment => comment.from <= at)].last() else return at
  last.at + max(at - last.from - last.text.size, 0)
}
