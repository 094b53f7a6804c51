// Lists of verb forms. A list has entries on separate lines or between commas, and # begins a
// comment. An entry is a regular verb ("walk") or four forms ("burn burns burned/burnt burnt").
import unicode

const english: [u8] = embed "../verbs/english.txt"

// What one spelling can be. "put" is a base, a past and a participle.
pub data Forms {
  is_base: Bool = false,
  is_s_form: Bool = false,
  is_past: Bool = false,
  is_participle: Bool = false,
}

pub type Verbs { spellings: Map<Text, Forms> = Map() }

pub table Problem | message: Str {
  wrong_count     | "expected one regular verb, or four forms as in: go goes went gone"
  not_a_word      | "a form can only have letters and hyphens"
}

pub data BadEntry { line_number: Int, problem: Problem }

type Form = base | s_form | past | participle

// `word` has to be in lower case.
pub fn Verbs.forms(self, word: Str) -> Forms { @spellings.get(word) else Forms {} }

fn Verbs.add(edit self, word: Str, form: Form) {
  edit forms = @spellings.get_or_insert(word, Forms {})
  match form {
    :base => forms.is_base = true
    :s_form => forms.is_s_form = true
    :past => forms.is_past = true
    :participle => forms.is_participle = true
  }
}

fn is_vowel(byte: u8) -> Bool { "aeiou".has(byte) }

// Returns "carr" for "carry", and none for "play".
fn stem_before_y(base: Str) -> Str? {
  stem = try base.strip_suffix("y")
  if is_vowel(try stem.bytes.last()) { none } else { stem }
}

fn regular_s_form(base: Str) -> Text {
  if stem_before_y(base) is some(stem) { return "{stem}ies" }
  if ["s", "x", "z", "ch", "sh", "o"].any(end => base.ends_with(end)) {
    "{base}es"
  } else {
    "{base}s"
  }
}

// Whether the last letter doubles depends on stress and on the country, so both are returned.
fn regular_pasts(base: Str) -> List<Text> {
  if base.ends_with("e") { return ["{base}d"] }
  if stem_before_y(base) is some(stem) { return ["{stem}ied"] }
  if base.ends_with("ic") { return ["{base}ked"] }

  if base.bytes.last_items(2) is [vowel, last] and is_vowel(vowel) and "bdglmnprstz".has(last) {
    return ["{base}ed", "{base}{Char(last)}ed"]
  }

  ["{base}ed"]
}

fn Verbs.add_regular(edit self, base: Str) {
  @add(base, :base)
  @add(regular_s_form(base), :s_form)
  for past in regular_pasts(base) {
    @add(past, :past)
    @add(past, :participle)
  }
}

fn is_word(word: Str) -> Bool {
  not word.is_empty() and word.char_list().all(c => unicode.is_letter(c) or c == '-')
}

fn Verbs.add_entry(edit self, entry: Str) {
  columns = unicode.words(entry)
  if columns.size is not 0 | 1 | 4 { fail Problem.wrong_count }

  for index, column in columns {
    for word in column.split('/') {
      if not is_word(word) { fail Problem.not_a_word }
      if columns.size == 1 { @add_regular(word) } else { @add(word, Form.all[index]) }
    }
  }
}

pub fn Verbs.add_list(edit self, list: Str) {
  for index, line in list.lines() {
    entries = unicode.lower(line.cut('#').0)
    for entry in entries.split(',') {
      @add_entry(entry) catch problem { fail BadEntry { line_number: index + 1, problem } }
    }
  }
}

pub fn built_in() -> Verbs {
  var verbs = Verbs {}
  verbs.add_list(english.utf8() else panic("the built-in list isn't UTF-8")) catch e {
    panic("line {e.line_number} of the built-in list is wrong")
  }

  verbs
}
