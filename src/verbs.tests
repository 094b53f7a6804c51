fn listed(list: Str) -> Verbs {
  var verbs = Verbs {}
  verbs.add_list(list)
  verbs
}

test "a regular verb's forms are worked out" {
  verbs = listed("Walk, hope, carry # and\nplay, hiss, stop, panic, travel")
  for word in "walks hopes carries plays hisses stops".words() {
    expect verbs.forms(word) == Forms { is_s_form: true }
  }

  for word in "walked hoped carried played hissed stopped panicked traveled travelled".words() {
    expect verbs.forms(word) == Forms { is_past: true, is_participle: true }
  }

  expect verbs.forms("walk") == Forms { is_base: true }
  expect verbs.forms("and") == Forms {}
}

test "an irregular verb's forms are listed" {
  verbs = listed("lie lies lay/lied lain/lied\r\nlay lays laid laid")
  expect verbs.forms("lay") == Forms { is_base: true, is_past: true }
  expect verbs.forms("lain") == Forms { is_participle: true }
  expect verbs.forms("lied").is_past
}

test "a bad entry is refused, with its line" {
  expect listed("walk\ngo went") fails BadEntry { line_number: 2, problem: :wrong_count }
  expect listed(each("r2d2", "go goes went/ gone")) fails BadEntry {
    line_number: 1,
    problem: :not_a_word,
  }
}

test "any list is either read or refused" (list: Text) {
  _ = listed(list) catch _ { Verbs {} }
}

expect built_in().forms("went") == Forms { is_past: true }
