// Takes the markers of Markdown's block quotes out of a scene's text: each > that begins a line,
// and one space after it.

// Whether the character has nothing before it in its line but > and spaces, and the line begins
// with a >.
spec fn is_in_margin(text: [Char], at: Int) -> Bool {
  any start in 0..=at {
    (start == 0 or text.get(start - 1) == '\n')
      and text.get(start) == '>'
      and every between in start..=at { text.get(between) is some('>' | ' ') }
  }
}

// Whether the text is any mix of space and >, as may be beside a note or a comment in its own line.
pub fn is_space_and_markers(text: [Char]) -> Bool { text.all(c => c.is_space() or c == '>') }

// Returns where the markers end, in the line that begins at `start`.
fn markers_end(text: [Char], start: Size) -> Size {
  claim result == start or (start < result <= text.size and text[start] == '>')
  claim every at in start..result { text[at] is '>' | ' ' }

  var end = start
  while text.get(end) == '>' {
    end += if text.get(end + 1) == ' ' { 2 } else { 1 }
  }

  end
}

// Every other character has to keep its position. So the markers become space at the end of the
// line above, where they can't be taken for an indent.
pub fn unmarked(text: [Char]) -> List<Char> {
  // Nothing is lost but those markers, and nothing is added but space.
  claim result.size == text.size
  claim every at in 0..text.size {
    result[at] == text[at]
      or (result[at] is ' ' | '\n' and (text[at] == '\n' or is_in_margin(text, at)))
  }

  var plain = copy text
  for start, c in text {
    if c != '>' or (start > 0 and text[start - 1] != '\n') { continue }

    end = markers_end(text, start)
    plain[max(start - 1, 0)..end - 1].fill(' ')
    plain[end - 1] = '\n'
  }

  plain
}

// Returns where a paragraph of the unmarked text begins in the real one, with its markers.
pub fn marked_start(text: [Char], from: Size) -> Size {
  start = (text[..from].find_last('\n') else -1) + 1
  if text[start] == '>' { start } else { from }
}

expect unmarked(">a\n>> > b>\n>  >".char_list()) == "\na     \nb>  \n >".char_list()
