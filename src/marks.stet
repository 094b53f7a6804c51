// Finds quotation marks, and judges from their neighbours whether they open or close. Shape alone
// won't do, since straight marks have none and word processors often curl them the wrong way.
import ./letters { is_dash, is_word_char }
import ./spans { Span }

pub type Role =
  | opens
  | closes
  | either     // closes a quotation if one is open, and otherwise opens one
  | may_close  // closes an open quotation unless a surer mark does, and otherwise means nothing

pub data Mark {
  at: Size,
  role: Role,
  is_backwards: Bool,  // It curls one way, and its neighbours say the other.
  paragraph: Span,
  paragraph_index: Size,
  begins_paragraph: Bool,
}

type Facing = forward | backward | unclear

// `before` and `after` are the mark's neighbours. The edge of a paragraph counts as a space.
fn facing(before: Char, after: Char) -> Facing {
  is_clear_before = before.is_space() or before is '(' | '['
  is_clear_after = after.is_space() or after is ')' | ']'
  if is_clear_before != is_clear_after {
    return if is_clear_before { :forward } else { :backward }
  }

  if is_clear_before { return :unclear }

  if is_word_char(after) {
    if is_dash(before) or before is '"' | '“' | '\'' | '‘' { :forward } else { :unclear }
  } else if is_word_char(before) or before is '.' | ',' | '!' | '?' | '…' {
    :backward
  } else {
    :unclear
  }
}

fn curl(c: Char) -> Facing {
  match c {
    '“' => :forward
    '”' => :backward
    else => :unclear
  }
}

// The columns are the way that a mark curls, and the way that its neighbours face it.
table role_of(shape: Facing, context: Facing) -> Role {
  :forward  | :backward => :either
  :backward | :forward  => :either
  :unclear  | :unclear  => :either
  :forward  | _         => :opens
  :backward | _         => :closes
  _         | :forward  => :opens
  _         | :backward => :closes
}

fn mark_at(text: [Char], paragraph: Span, paragraph_index: Size, at: Size) -> Mark? {
  if text[at] is not '"' | '“' | '”' { return none }

  before = if at > paragraph.from { text[at - 1] } else { ' ' }
  after = if at + 1 < paragraph.to { text[at + 1] } else { ' ' }
  shape = curl(text[at])
  role = role_of(shape, facing(before, after))
  may_be_inches = role is :closes and before.is_digit()
  Mark {
    at,
    role: if may_be_inches { :may_close } else { role },
    is_backwards: role is :either and shape is not :unclear,
    paragraph,
    paragraph_index,
    begins_paragraph: at == paragraph.from,
  }
}

pub fn find(text: [Char], paragraphs: [Span]) -> List<Mark> {
  var marks = List<Mark>()
  for index, paragraph in paragraphs {
    for at in paragraph.from..paragraph.to {
      if mark_at(text, paragraph, index, at) is some(mark) { marks.push(mark) }
    }
  }

  marks
}
