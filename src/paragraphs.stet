// Finds a scene's paragraphs. Some writers put a blank line between them and wrap their lines, and
// others write each paragraph as one line, so every scene is judged by its own layout.
import unicode
import ./spans { Span }

// A line that isn't blank. Its span leaves out the space at each end.
data Line { span: Span, indent: Size, follows_blank: Bool }

// Whether the spans lie in order between `start` and `end`, and leave out nothing there but space.
pub spec fn hold_all_prose(found: [Span], text: [Char], start: Int, end: Int) -> Bool {
  0 <= start
    and end <= text.size
    and spans.are_in_order(found)
    and (every span in found { start <= span.from < span.to <= end })
    and every at in start..end { text[at].is_space() or spans.covers(found, at) }
}

fn text_lines(text: [Char], start: Size) -> List<Line> {
  claim hold_all_prose(result.map(line => line.span), text, start, text.size)

  var lines = List<Line>(), from = start, follows_blank = false
  parts = text[start..].split_where(c => c == '\n')
  for i, line in parts {
    invariant start <= from
      and if i == parts.size {
        from == text.size + 1
      } else {
        from <= text.size and parts[i..] == text[from..].split_where(c => c == '\n')
      }

    invariant hold_all_prose(lines.map(it => it.span), text, start, min(from, text.size))

    proof first_line(text[from..])
    prove line == parts[i..][0]
    prove every at in from..from + line.size { text[at] == line[at - from] }
    if line.find_where(c => not c.is_space()) is some(indent) {
      last = line.find_last_where(c => not c.is_space()) else panic("the line isn't blank")
      span = Span { from: from + indent, to: from + last + 1 }
      lines.push(Line { span, indent, follows_blank })
      follows_blank = false
    } else {
      follows_blank = true
    }

    from += line.size + 1
  }

  lines
}

fn breaks_a_sentence(text: [Char], above: Line, below: Line) -> Bool {
  last = text[above.span.to - 1]
  last == ',' or unicode.is_lower(last) or unicode.is_lower(text[below.span.from])
}

// A writer who puts each paragraph on one line may still leave the odd blank line, or drop a full
// stop. So it takes one line break in five to show that lines aren't paragraphs.
fn are_lines_paragraphs(text: [Char], lines: [Line]) -> Bool {
  var signs_against = 0
  for i in 1..lines.size {
    if lines[i].follows_blank or breaks_a_sentence(text, lines[i - 1], lines[i]) {
      signs_against += 1
    }
  }

  signs_against * 5 < lines.size - 1
}

// Returns the paragraphs from `start` on, without the space around them.
pub fn find(text: [Char], start: Size) -> List<Span> {
  claim hold_all_prose(result, text, start, text.size)

  lines = text_lines(text, start)
  margin = lines.map(line => line.indent).min() else return []
  is_by_line = are_lines_paragraphs(text, lines)

  var paragraphs: List<Span> = [lines[0].span]
  for i in 1..lines.size {
    invariant hold_all_prose(paragraphs, text, start, lines[i - 1].span.to)

    line = lines[i]
    looks_new = is_by_line or line.indent > margin
    if line.follows_blank or (looks_new and not breaks_a_sentence(text, lines[i - 1], line)) {
      paragraphs.push(line.span)
    } else {
      paragraphs[paragraphs.size - 1].to = line.span.to
    }
  }

  paragraphs
}

proof fn first_line(text: [Char]) {
  claim text.split_where(c => c == '\n') is [line, ..]
    and line.is_prefix_of(text)
    and if line.size == text.size {
      text.split_where(c => c == '\n').size == 1
    } else {
      text[line.size] == '\n'
        and text.split_where(c => c == '\n')[1..]
          == text[line.size + 1..].split_where(c => c == '\n')
    }
}
