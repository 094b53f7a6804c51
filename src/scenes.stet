// Divides a chapter into scenes. Whether a line is a scene break depends on that line alone, so no
// quotation mark elsewhere can move a break.
import unicode
import ./comments
import ./letters { is_capitalized, is_word_char, minor_words }
import ./markup
import ./notes
import ./spans { Span }

const ornaments: List<Char> = "*-_~#=+•·⁂§❦❧❖★☆♦∗※—–―".char_list()
const divisions: List<Text> = ["Chapter", "CHAPTER", "Part", "PART", "Scene", "SCENE"]
const lone_titles: List<Text> = ["prologue", "epilogue", "interlude"]
const html_rules: List<Text> = ["<hr>", "<hr/>", "<hr />"]
const title_separators = ascii_set(":.-")

const number_words: Text = """
  one two three four five six seven eight nine ten eleven twelve thirteen fourteen fifteen sixteen
  seventeen eighteen nineteen twenty thirty forty fifty sixty seventy eighty ninety hundred
  """

// The ranges are Unicode's rules, blocks and shapes, and its stars and flowers.
fn is_ornament(c: Char) -> Bool { ornaments.has(c) or c is '─'..='◿' | '✢'..='❋' }

// Markdown may have a backslash before any ornament.
fn is_ornament_row(line: Str) -> Bool {
  row = line.char_list()
  not row.is_empty() and every at, c in row {
    c.is_space()
      or is_ornament(c)
      or (c == '\\' and row.get(at + 1) is some(next) and is_ornament(next))
  }
}

fn is_markdown_heading(line: Str) -> Bool {
  line.starts_with("#") and line.trim_start_chars("#").starts_with(" ")
}

fn is_number(word: Str) -> Bool {
  word.bytes.all(b => b.is_digit())
    or word.bytes.all(b => "IVXLC".has(b))
    or number_words.words().has(word.lower_ascii())
}

// Returns a word of a title without its punctuation or markup, which may leave nothing.
fn bare(word: Str) -> Text {
  var kept = ""
  for c in markup.strip(word.char_list()) {
    if is_word_char(c) { kept.push_char(c) }
  }

  kept
}

fn may_begin_title(word: Str) -> Bool {
  is_capitalized(word) or (word.get(0) is some(first) and first.is_digit())
}

// Accepts "2 The Ferry", but not "3 Tom wrote by himself." Quotation marks are left out first, so
// that a forgotten one can't change the answer.
fn is_number_and_title(text: Str) -> Bool {
  unmarked = unicode.split_where(text, c => c is '"' | '“' | '”' | '\'' | '‘' | '’').join("")
  spaced = unmarked.replace("—", " - ").replace("–", " - ").replace("--", " - ")
  words = spaced.words().list()
  number_size = words.find_where(word => word != "and" and not is_number(word)) else words.size

  // The title may begin like more of the number, as in "2 One for the Road".
  var has_capital_first = false
  for at in reverse 1..words.size {
    word = bare(words[at])
    if not word.is_empty() {
      has_capital_first = may_begin_title(word)
      if not has_capital_first and not minor_words.has(word) { return false }
    }

    if has_capital_first and at <= number_size and is_number(words[at - 1]) { return true }
  }

  false
}

// Accepts "Chapter 3" and "Part Two: The Ferry", but not "Part of her wanted to go."
fn is_numbered_heading(line: Str) -> Bool {
  (division, some(rest)) = line.cut(' ') else return false
  if not divisions.any(known => known == division) { return false }

  before_title = rest.replace("—", "-").replace("–", "-")
  numbers = before_title.cut_in(title_separators).0.words().filter(word => word != "and")
  (not numbers.is_empty() and numbers.all(is_number)) or is_number_and_title(rest)
}

// Accepts "Epilogue", "Interlude 2" and "Prologue: The Ferry", but not "Prologue to a disaster."
fn is_lone_heading(line: Str) -> Bool {
  marked = line.replace("—", ":").replace("–", ":").replace(" - ", ":")
  words = marked.cut(':').0.words().list()
  name = words.first() else return false
  lone_titles.any(title => title.equals_no_case_ascii(name))
    and (name == line or is_capitalized(name))
    and words[1..].all(is_number)
}

fn is_heading(line: Str) -> Bool {
  is_markdown_heading(line)
    or is_numbered_heading(line)
    or is_lone_heading(line)
    or html_rules.any(rule => rule.equals_no_case_ascii(line))
}

// Returns the line without its markers, if the whole of it is in bold. "**A** b **c**" isn't.
fn bold_text(line: Str, marker: Str) -> Text? {
  inside = try (try line.strip_prefix(marker)).strip_suffix(marker)

  // The parts are bold and plain in turn.
  parts = inside.split_text(marker)
  is_all_bold = every index, part in parts { index % 2 == 0 or part.is_blank() }
  if is_all_bold { unicode.trim(parts.join("")) } else { none }
}

// Returns the line without the <center> tags around it, if it has any.
fn uncentered(line: Str) -> Str {
  (open, close) = ("<center>", "</center>")
  var inside = line
  while inside.first_bytes(open.size).equals_no_case_ascii(open)
      and inside.last_bytes(close.size).equals_no_case_ascii(close) {
    inside = inside[open.size..inside.size - close.size].trim()
  }

  inside
}

// Whether the line is a heading or a row of ornaments, such as "* * *".
fn is_bare_break(line: Str) -> Bool {
  spaced = unicode.words(line).join(" ")
  trimmed = uncentered(spaced)
  is_ornament_row(trimmed)
    or is_heading(trimmed)
    or ["**", "__"].any(marker => bold_text(trimmed, marker) is some(text) and is_heading(text))
}

// A line is judged without the comments that begin and end in it. A note's line has none.
pub fn is_break(line: Str) -> Bool {
  if not line.contains("<!--") or notes.is_note(line) { return is_bare_break(line) }

  (left, _) = comments.take_out(line.char_list())
  is_bare_break(Span { from: 0, to: left.size }.text_in(left))
}

// Whether these lines are one whole scene of the chapter. A break is its scene's first line.
pub spec fn is_scene(lines: [Str], scene: Span) -> Bool {
  scene.from < scene.to <= lines.size
    and (scene.from == 0 or is_break(lines[scene.from]))
    and (scene.to == lines.size or is_break(lines[scene.to]))
    and every at in scene.from + 1..scene.to { not is_break(lines[at]) }
}

pub fn find(lines: [Str]) -> List<Span> {
  claim spans.tiles(result, lines.size)
  claim every at in 0..lines.size { spans.covers(result, at) }
  claim every scene in result { is_scene(lines, scene) }

  spans.cut(lines.map(line => is_break(line)))
}
