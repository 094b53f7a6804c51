// Finds quotation marks, and judges from their neighbours whether they open or close. Shape alone
// won't do, since straight marks have none and word processors often curl them the wrong way.
import unicode
import ./attributions
import ./letters { is_capitalized, is_dash, is_word_char, minor_words, word_set }
import ./markup
import ./spans { Span }
import ./speech_verbs

// A quotation that opens with one family of marks has to close with the same one.
pub type Family = double | single

// A mark with one of the last three roles may turn out to be an apostrophe, or to mean inches.
pub type Role =
  | opens
  | closes
  | either     // closes a quotation if one is open, and otherwise opens one
  | may_open   // as in 'Tis, which opens a quotation only if some mark closes it
  | may_close  // as in magic', which closes an open quotation unless a surer mark does
  | may_elide  // as in boys' or goin', which closes only a phrase that's quoted in passing

pub data Mark {
  at: Size,
  family: Family,
  role: Role,
  is_backwards: Bool,  // It curls one way, and its neighbours say the other.
  paragraph: Span,
  paragraph_index: Size,
  begins_paragraph: Bool,
  is_mid_sentence: Bool,  // The last thing before it, apart from space, is a word.
  is_introduced: Bool,    // It's between a comma or a colon and a capital, as in: he said, 'Go
  is_before_lower_case: Bool,
  may_begin_sentence: Bool,  // It may be an apostrophe, and it starts a sentence, as in 'Twas
  may_begin_phrase: Bool,    // It may be an apostrophe, but it's before a plain word, as in 'all
  may_be_possessive: Bool,   // It's after an s, and no attribution follows.
  follows_dash: Bool,
}

// Words that begin with an apostrophe, where letters were dropped.
const clipped_words = word_set("""
  tis twas twere twill twould tain taint em n til till cause cos coz bout round neath tween gainst
  fore nother nuff scuse spose kay sup course cept fraid mongst specially pon d s ud un uns
  e im er ere ave avin aven ad adn asn ello ome ouse orse ead eard eart elp ell ow oo urt appen
  appened appy alf ard ope imself erself arry enry
  """)

// These may have lost an h, but they also begin a great many speeches.
const plain_words = word_set("is as at and air old all it eat arm ear")

// Words that end with an apostrophe, apart from those like goin' and boys'.
const elided_words = word_set("o an ol th t n wi gon fo")

// These show that a few words with capitals are a remark and not a title, as in 'It's James' turn.
const remark_words = word_set("I It He She We You They That There Here Where What Who Is Was Oh")

// Titles are short, so there's no need to search a whole paragraph for the start of one.
const max_title_size = 100

type Facing = forward | backward | unclear

// `before` and `after` are the mark's neighbours. The edge of a paragraph counts as a space.
fn facing(before: Char, after: Char) -> Facing {
  is_clear_before = before.is_space() or before is '(' | '['
  is_clear_after = after.is_space() or after is ')' | ']'
  if is_clear_before != is_clear_after {
    return if is_clear_before { :forward } else { :backward }
  }

  if is_clear_before { return :unclear }

  if is_word_char(after) {
    if is_dash(before) or before is '"' | '“' | '\'' | '‘' { :forward } else { :unclear }
  } else if is_word_char(before) or before is '.' | ',' | '!' | '?' | '…' {
    :backward
  } else {
    :unclear
  }
}

fn curl(c: Char) -> Facing {
  match c {
    '“' | '‘' => :forward
    '”' | '’' => :backward
    else => :unclear
  }
}

// The columns are the way that a mark curls, and the way that its neighbours face it.
table role_of(shape: Facing, context: Facing) -> Role {
  :forward  | :backward => :either
  :backward | :forward  => :either
  :unclear  | :unclear  => :either
  :forward  | _         => :opens
  :backward | _         => :closes
  _         | :forward  => :opens
  _         | :backward => :closes
}

// What's around a mark, within its paragraph and apart from markup.
data Setting { shape: Facing, before: Char, after: Char, is_mid_sentence: Bool }

fn double_role(setting: Setting) -> Role {
  role = role_of(setting.shape, facing(setting.before, setting.after))
  if role is :closes and setting.before.is_digit() { :may_close } else { role }
}

fn is_clipped_at_start(word: Str, is_mid_sentence: Bool) -> Bool {
  (word.get(0) is some(first) and first.is_digit())
    or clipped_words.has(word.lower_ascii())
    or (is_mid_sentence and (plain_words.has(word) or word == "ands"))
}

// Returns the end of the text, as far back as a title could begin. A run of space counts as one
// character, since a block quote adds to it.
fn title_sized_end(text: [Char]) -> Text {
  var from: Size = text.size, size = 0
  while from > 0 and size < max_title_size {
    from -= 1
    if not text[from].is_space() or text.get(from - 1)?.is_space() != true { size += 1 }
  }

  Span { from, to: text.size }.text_in(text)
}

// Whether the text ends with a single mark and a title, as in: 'Lord of the Flies
fn ends_with_title(text: [Char]) -> Bool {
  recent = title_sized_end(text)
  for word in reverse unicode.split_where(recent, c => c.is_space() or is_dash(c)) {
    chars = word.char_list()
    start = chars.find_where(is_word_char) else chars.size
    bare = letters.first_word(chars[start..])
    if remark_words.has(bare) { return false }
    if chars[..start].any(c => c is '\'' | '‘') { return is_capitalized(bare) }
    if bare.char_list().first() is some(c) and unicode.is_lower(c) and not minor_words.has(bare) {
      return false
    }
  }

  false
}

// Whether the word could be one in -ing that has lost its g, as goin can but thin and again can't.
fn may_lack_g(word: Str) -> Bool {
  stem = word.strip_suffix("in") else return false
  stem.bytes.any(b => "aeiouy".has(b)) and not stem.ends_with("a")
}

// Whether the text begins with a space and a word that a possessive could come before.
fn may_be_possessed(text: [Char]) -> Bool {
  gap = text.find_where(c => not c.is_space()) else return false
  word = letters.first_word(text[gap..])
  gap > 0 and word != "was" and not speech_verbs.is_never_owned(word) and not remark_words.has(word)
}

fn begins_with_attribution(text: [Char]) -> Bool {
  attributions.after(text, if text.first() == ',' { 1 } else { 0 }) is not none
}

// `earlier` and `later` are the text on each side of the mark.
fn is_clipped_at_end(earlier: [Char], later: [Char]) -> Bool {
  if begins_with_attribution(later) { return false }

  word = letters.last_word(earlier)
  if word.ends_with("s") {
    return may_be_possessed(later) and not ends_with_title(earlier)
  }

  not is_capitalized(word) and (may_lack_g(word) or elided_words.has(word))
}

// Returns none for a plain apostrophe.
fn single_role(earlier: [Char], later: [Char], setting: Setting) -> Role? {
  Setting { shape, before, after, is_mid_sentence } = setting
  if is_word_char(before) {
    if is_word_char(after) { return none }
    return if is_clipped_at_end(earlier, later) { :may_elide } else { :may_close }
  }

  context = facing(before, after)
  if is_word_char(after) {
    // As in ’em, or Jr.'s.
    word = letters.first_word(later)
    if shape is :backward or (context is :unclear and word == "s") { return none }
    if is_clipped_at_start(word, is_mid_sentence) { return :may_open }
  }

  is_adrift = before.is_space() and context is :unclear and shape is not :forward
  if is_adrift { :may_close } else { role_of(shape, context) }
}

// Whether the word after a mark begins a sentence, as it doesn't in: He ran, 'cause he could.
fn begins_sentence(earlier: [Char], setting: Setting) -> Bool {
  if setting.is_mid_sentence { return false }
  if unicode.is_upper(setting.after) { return true }

  last = earlier.find_last_where(is_word_char) else return true
  earlier[last..].any(c => c is '.' | '!' | '?' | '…')
}

// Whether it seems to open a quotation, but is placed like the apostrophe in: an 'orrible day
pub fn Mark.looks_like_dialect(self) -> Bool {
  @family is :single and @role is :opens and @is_mid_sentence and @is_before_lower_case
}

// Whether found[index] would be an apostrophe inside a speech, as in: 'An 'orrible day.' It
// wouldn't if it has its own closer, as 'magic' does.
pub fn is_dialect(found: [Mark], index: Size) -> Bool {
  mark = found[index]
  if not mark.looks_like_dialect() { return false }

  next = found[index + 1..].first_where(later => later.family is :single) else return true
  next.paragraph != mark.paragraph or next.role is not :may_close
}

// What a mark does to an open quotation of its own family. Those that may be apostrophes leave the
// choice to whoever is pairing the marks.
pub type Effect =
  | closes
  | may_close
  | may_elide
  | interrupts     // It opens another quotation in this one's place.
  | may_interrupt  // as in 'Tis or 'all, which could do that if this one is already over
  | dialect        // as in 'orrible, which is an apostrophe for as long as the speech is open
  | nothing        // as in: get 'em

pub fn effect_on(opener: Mark, found: [Mark], index: Size) -> Effect {
  mark = found[index]
  match mark.role {
    :closes | :either => :closes
    :may_close => :may_close
    :may_elide => :may_elide
    :opens if not opener.is_mid_sentence and is_dialect(found, index) => :dialect
    :opens => :interrupts
    :may_open if mark.may_begin_sentence or mark.may_begin_phrase => :may_interrupt
    :may_open => :nothing
  }
}

pub fn family_of(c: Char) -> Family? {
  match c {
    '"' | '“' | '”' => :double
    '\'' | '‘' | '’' => :single
    else => none
  }
}

spec fn is_double(c: Char) -> Bool { c is '"' | '“' | '”' }

// Returns the character at `at`, or a space if that's outside the paragraph.
spec fn char_in(text: [Char], paragraph: Span, at: Int) -> Char {
  if paragraph.from <= at < paragraph.to { text.get(at) else ' ' } else { ' ' }
}

// Whether a quotation mark is really there, and has the role that plain prose gives it.
pub spec fn is_real(mark: Mark, text: [Char]) -> Bool {
  c = char_in(text, mark.paragraph, mark.at)
  before = char_in(text, mark.paragraph, mark.at - 1)
  after = char_in(text, mark.paragraph, mark.at + 1)
  is_plain_start = before is ' ' | '\n' and after is 'A'..='Z' | 'a'..='z'
  is_plain_end = before is '.' | ',' | '!' | '?' and after is ' ' | '\n' | '\r'

  mark.paragraph.from <= mark.at < mark.paragraph.to <= text.size
    and (if mark.family is :double { is_double(c) } else { c is '\'' | '‘' | '’' })
    // An apostrophe inside a word is no mark, and one at the end of a word is never a sure one.
    and (if mark.family is :single and before is 'A'..='Z' | 'a'..='z' {
      mark.role is :may_close | :may_elide and after is not 'A'..='Z' | 'a'..='z'
    })
    and (if is_plain_start and c is '"' | '“' { mark.role is :opens })
    and (if is_plain_start and c is '\'' | '‘' { mark.role is :opens | :may_open })
    and (if is_plain_end and c is '"' | '”' | '\'' | '’' { mark.role is :closes })
    and (mark.role is :either or not mark.is_backwards)
}

// Whether the character can't be an apostrophe.
spec fn is_surely_mark(text: [Char], paragraph: Span, at: Int) -> Bool {
  c = char_in(text, paragraph, at)
  before = char_in(text, paragraph, at - 1)
  after = char_in(text, paragraph, at + 1)
  is_double(c)
    or (c is '\'' | '‘' and before is ' ' | '\n' and after is 'A'..='Z' | 'a'..='z')
    or (c is '\'' | '’' and before is '.' | ',' | '!' | '?' and after is ' ' | '\n' | '\r')
}

// Whether the marks are in the order of the text, and their paragraphs don't overlap.
pub spec fn are_in_order(found: [Mark]) -> Bool {
  every j in 0..found.size {
    every i in 0..j {
      found[i].at < found[j].at
        and (found[i].paragraph == found[j].paragraph
          or found[i].paragraph.to <= found[j].paragraph.from)
    }
  }
}

fn mark_at(text: [Char], paragraph: Span, paragraph_index: Size, at: Size) -> Mark? {
  claim if result is some(mark) {
    mark.at == at and mark.paragraph == paragraph and is_real(mark, text)
  }

  claim if is_surely_mark(text, paragraph, at) { result is not none }

  family = try family_of(text[at])
  earlier = markup.trim_end(text[paragraph.from..at])
  later = markup.trim_start(text[at + 1..paragraph.to])
  previous = earlier.last_where(c => not c.is_space()) else ' '
  setting = Setting {
    shape: curl(text[at]),
    before: earlier.last() else ' ',
    after: later.first() else ' ',
    is_mid_sentence: is_word_char(previous),
  }

  role = match family {
    :double => double_role(setting)
    :single => try single_role(earlier, later, setting)
  }

  Mark {
    at,
    family,
    role,
    is_backwards: role is :either and setting.shape is not :unclear,
    paragraph,
    paragraph_index,
    begins_paragraph: earlier.is_empty(),
    is_mid_sentence: setting.is_mid_sentence,
    is_introduced: previous is ',' | ':' and unicode.is_upper(setting.after),
    is_before_lower_case: unicode.is_lower(setting.after),
    may_begin_sentence: role is :may_open and begins_sentence(earlier, setting),
    may_begin_phrase: role is :may_open and plain_words.has(letters.first_word(later)),
    may_be_possessive: setting.before is 's' | 'S' and not begins_with_attribution(later),
    follows_dash: is_dash(setting.before),
  }
}

pub fn find(text: [Char], paragraphs: [Span]) -> List<Mark> {
  proved require spans.are_in_order(paragraphs)
  claim are_in_order(result)
  claim every mark in result { is_real(mark, text) and paragraphs.has(mark.paragraph) }
  claim every paragraph in paragraphs {
    every at in paragraph.from..paragraph.to {
      if is_surely_mark(text, paragraph, at) {
        any mark in result { mark.at == at }
      }
    }
  }

  var marks = List<Mark>()
  for index, paragraph in paragraphs {
    invariant every mark in marks {
      is_real(mark, text) and paragraphs[..index].has(mark.paragraph)
    }

    for at in paragraph.from..paragraph.to {
      invariant every mark in marks {
        is_real(mark, text)
          and (paragraphs[..index].has(mark.paragraph)
            or (mark.paragraph == paragraph and mark.at < at))
      }

      if mark_at(text, paragraph, index, at) is some(mark) { marks.push(mark) }
    }
  }

  marks
}
