import ./check
import ./helpers { usual_settings }

test "a note begins with its opening and slips:, after any space or markers" {
  margin = each("", "  ", "\t", "\u{a0}", ">", "> > ", ">   ", " > ")
  expect is_note(
    margin + each("<!-- slips: end -->\n", "<!--SLIPS:", "<!--\u{a0}\tSlips: so --> so")
  )
}

test "a line isn't a note unless it begins with a comment's opening and slips:" {
  expect not is_note(each("", "<!--", "<!-- to do -->", "<!-- slips -->", "<!-- slips : end -->"))
  expect not is_note(
    each("So <!--", "\"<!--", "# <!--", "<<!--", "<!---", "< !--") + " slips: end -->"
  )
}

test "a note keeps where it was taken from" {
  expect find(["Zoë\n", "<!--slips:\n", "<!--slips:\n", "\n", "<!--slips:"])
      .map(note => (note.at_with_comments, note.line))
    == [(4, 1), (4, 2), (5, 4)]
}

const tenses: List<(Str, Choice<Tense>)> = [
  ("past", :only(:past)),
  ("Present", :only(:present)),
  ("ANY  tense", :either),
]

const persons: List<(Str, Choice<Person>)> = [
  ("FIRST", :only(:first)),
  ("third", :only(:third)),
  ("any person", :either),
]

test "a note holds end, a tense, a person, or one of each in either order" {
  ((tense_word, tense), (person_word, person)) = (each(tenses), each(persons))
  space = each("", " ", "\t\u{a0}")
  for (content, terms) in [
    ("End", Terms {}),
    (tense_word, Terms { tense }),
    (person_word, Terms { person }),
    ("{tense_word}_,_{person_word}", Terms { tense, person }),
    ("{person_word}_,_{tense_word}", Terms { tense, person }),
  ] {
    expect terms_of("_<!--_slips:_{content}_-->_\r\n".replace("_", space)) == terms
  }
}

test "a note can't be read unless it holds just end, a tense, a person or one of each" {
  for content in [
    "", "presnt", "any", "anytense", "past first", "past tense", "past,", ",past", "past,,first",
    "past, past", "past, any tense", "first, third", "past, first, past", "end, past", "first, end",
    "end, end", "past --> -->", "past -",
  ] {
    expect terms_of("<!-- slips: {content}-->") is none
  }

  expect terms_of("<!-- slips: past{each("", " ->", " -- >", " --> She ran.", " -->.")}") is none
}

table Line   | text: Str {
  opening    | "<!-- slips: any tense -->\n"
  end        | "> <!-- slips: end -->\n"
  unreadable | "<!-- slips: so -->\n"
  narration  | "She ran.\n"
  speech     | "\"Go.\"\n"
  blank      | " \n"
  markers    | "> >\n"
}

// Reads the lines in turn, and keeps the note whose passage is open.
fn model_mistakes(lines: [Line]) -> List<(Int, Problem)> {
  var mistaken = List<(Int, Problem)>(), open: Int? = none, has_prose = false
  for index, line in lines {
    match line {
      :opening | :end => {
        if open is some(note) and not has_prose { mistaken.push((note, :no_passage)) }
        if open is none and line is :end { mistaken.push((index, :no_passage)) }
        open = if line is :opening { index } else { none }
        has_prose = false
      }
      :unreadable => mistaken.push((index, :unreadable))
      :narration | :speech => has_prose = true
      :blank | :markers => {}
    }
  }

  if open is some(note) and not has_prose { mistaken.push((note, :no_passage)) }
  mistaken.sorted_by(mistake => mistake.0)
}

test "mistaken notes match a plain model" (lines: List<Line>) {
  found = check.scene(lines.map(line => line.text), usual_settings())
  expect found.mistakes.map(mistake => (Int(mistake.note.line), mistake.problem))
    == model_mistakes(lines)
}
