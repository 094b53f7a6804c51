// The terms in which the claims say where thoughts begin and end.
part of italics

// Whether a star or an underscore begins a word, so that it plainly opens italics.
spec fn is_plain_opener(text: [Char], paragraph: Span, at: Int) -> Bool {
  paragraph.from <= at < paragraph.to - 1
    and text.get(at) is some('*' | '_')
    and (at == paragraph.from or text.get(at - 1) is some(' ' | '\n'))
    and text.get(at + 1) is some('A'..='Z' | 'a'..='z')
}

// Whether a thought includes `from`, and goes on through a marker or to the end of the paragraph.
spec fn is_thought_from(thoughts: [Span], text: [Char], paragraph: Span, from: Int) -> Bool {
  any thought in thoughts {
    thought.from <= from
      and (paragraph.to <= thought.to
        or (from + 1 < thought.to and ends_with_marker(thought, text)))
  }
}

spec fn begins_with_marker(thought: Span, text: [Char]) -> Bool {
  text.get(thought.from) is some('*' | '_' | '<')
}

spec fn ends_with_marker(thought: Span, text: [Char]) -> Bool {
  text.get(thought.to - 1) is some('*' | '_' | '>')
}
