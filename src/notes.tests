test "a note begins with its opening and slips:, after any space or markers" {
  margin = each("", "  ", "\t", "\u{a0}", ">", "> > ", ">   ", " > ")
  expect is_note(
    margin + each("<!-- slips: end -->\n", "<!--SLIPS:", "<!--\u{a0}\tSlips: so --> so")
  )
}

test "no other line is a note" {
  expect not is_note(each("", "<!--", "<!-- to do -->", "<!-- slips -->", "<!-- slips : end -->"))
  expect not is_note(
    each("So <!--", "\"<!--", "# <!--", "<<!--", "<!---", "< !--") + " slips: end -->"
  )
}

test "a note keeps where it was taken from" {
  expect find(["Zoë\n", "<!--slips:\n", "<!--slips:\n", "\n", "<!--slips:"])
      .map(note => (note.at, note.line))
    == [(4, 1), (4, 2), (5, 4)]
}
