// Finds a scene's paragraphs. Some writers put a blank line between them and wrap their lines, and
// others write each paragraph as one line, so every scene is judged by its own layout.
import unicode
import ./spans { Span }

// A line that isn't blank. Its span leaves out the space at each end.
data Line { span: Span, indent: Size, follows_blank: Bool }

fn text_lines(text: [Char], start: Size) -> List<Line> {
  var lines = List<Line>(), from = start, follows_blank = false
  for line in text[start..].split_where(c => c == '\n') {
    if line.find_where(c => not c.is_space()) is some(indent) {
      last = line.find_last_where(c => not c.is_space()) else panic("the line isn't blank")
      span = Span { from: from + indent, to: from + last + 1 }
      lines.push(Line { span, indent, follows_blank })
      follows_blank = false
    } else {
      follows_blank = true
    }

    from += line.size + 1
  }

  lines
}

fn breaks_a_sentence(text: [Char], above: Line, below: Line) -> Bool {
  last = text[above.span.to - 1]
  last == ',' or unicode.is_lower(last) or unicode.is_lower(text[below.span.from])
}

// A writer who puts each paragraph on one line may still leave the odd blank line, or drop a full
// stop. So it takes one line break in five to show that lines aren't paragraphs.
fn are_lines_paragraphs(text: [Char], lines: [Line]) -> Bool {
  var signs_against = 0
  for i in 1..lines.size {
    if lines[i].follows_blank or breaks_a_sentence(text, lines[i - 1], lines[i]) {
      signs_against += 1
    }
  }

  signs_against * 5 < lines.size - 1
}

// Returns the paragraphs from `start` on, without the space around them.
pub fn find(text: [Char], start: Size) -> List<Span> {
  lines = text_lines(text, start)
  margin = lines.map(line => line.indent).min() else return []
  is_by_line = are_lines_paragraphs(text, lines)

  var paragraphs: List<Span> = [lines[0].span]
  for i in 1..lines.size {
    line = lines[i]
    looks_new = is_by_line or line.indent > margin
    if line.follows_blank or (looks_new and not breaks_a_sentence(text, lines[i - 1], line)) {
      paragraphs.push(line.span)
    } else {
      paragraphs[paragraphs.size - 1].to = line.span.to
    }
  }

  paragraphs
}
