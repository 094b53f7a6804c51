// Recognizes the Markdown and HTML that set text in italics or bold, and the backslash that
// Markdown may put before a mark.

pub table Tag | text: Str   | is_italic: Bool | is_end: Bool {
  i           | "<i>"       | true            | false
  i_end       | "</i>"      | true            | true
  em          | "<em>"      | true            | false
  em_end      | "</em>"     | true            | true
  b           | "<b>"       | false           | false
  b_end       | "</b>"      | false           | true
  strong      | "<strong>"  | false           | false
  strong_end  | "</strong>" | false           | true
}

fn Tag.is_spelled(self, text: [Char]) -> Bool {
  text.size == @text.size and every i in 0..text.size { text[i].lower_ascii() == Char(@text[i]) }
}

pub fn tag_starting(text: [Char]) -> Tag? {
  if text.first() != '<' { return none }
  Tag.all.first_where(tag => tag.is_spelled(text.first_items(tag.text.size)))
}

fn tag_ending(text: [Char]) -> Tag? {
  if text.last() != '>' { return none }
  Tag.all.first_where(tag => tag.is_spelled(text.last_items(tag.text.size)))
}

// Returns the text without any markup at its start.
pub fn trim_start(text: [Char]) -> [Char] {
  claim if text.first() is not some('*' | '_' | '\\' | '<') { result == text }

  var rest = text
  loop {
    size = if rest.first() is some('*' | '_' | '\\') {
      1
    } else {
      tag_starting(rest)?.text.size else break
    }

    rest = rest[size..]
  }

  rest
}

// Returns the text without any markup at its end.
pub fn trim_end(text: [Char]) -> [Char] {
  claim if text.last() is not some('*' | '_' | '\\' | '>') { result == text }

  var rest = text
  loop {
    size = if rest.last() is some('*' | '_' | '\\') {
      1
    } else {
      tag_ending(rest)?.text.size else break
    }

    rest = rest[..rest.size - size]
  }

  rest
}

// Returns the text without any markup.
pub fn strip(text: [Char]) -> List<Char> {
  var plain = List<Char>(), rest = trim_start(text)
  while rest.first() is some(c) {
    plain.push(c)
    rest = trim_start(rest[1..])
  }

  plain
}

expect strip(`<b>a</b> __\'<u>`.char_list()) == "a '<u>".char_list()
expect trim_start("**<I>_a*".char_list()) == "a*".char_list()
expect trim_end("*a<u></em>_".char_list()) == "*a<u>".char_list()
