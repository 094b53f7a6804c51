import ./helpers { narrated }

// Checks sentences, one on each line, in which a + follows each clue to the present tense and a <
// follows each clue to the past.
fn expect_clues(examples: Str) {
  known = verbs.built_in()
  for example in examples.lines() {
    plain = example.replace("+", "").replace("<", "")
    sentence = narrated(plain)
    var shown = copy plain
    for clue in reverse clues(sentence, known) {
      shown.insert(sentence[clue.index].span.to, if clue.tense is :past { "<" } else { "+" })
    }

    expect shown == example
  }
}

// ---- Verbs after pronouns, and auxiliaries ----

test "a verb after a pronoun shows its tense" {
  expect_clues("""
    She walked< home, and he went< out.
    She slowly walks+ home.
    I walk+, and they never follow+.
    It rained<, and you knew<.
    We have+ time, and I can+ wait.
    I quickly reply+.
    She glissaded<, and he pirouettes+.
    He put< it down.
    I put it down.
    """)
}

test "an auxiliary shows its tense wherever it is" {
  expect_clues("""
    The door was< painted, and hadn't< dried.
    It's+ late, and the door is+ locked.
    She has+ never had a dog.
    She had< had enough by 3 am.
    He stares+ as if she were a ghost.
    She'd go if she could.
    """)
}

test "an object or a question isn't a subject" {
  expect_clues("""
    She watched< it fall, and let you go.
    Did< I walk here?
    Has+ she walked here?
    Could they see?
    """)
}

test "a speech tag can put its verb first" {
  expect_clues("""
    "I went," says+ Mara.
    "I go," said< Mara.
    """)
}

// ---- Verbs after names and nouns ----

test "a verb after a name or a noun shows its tense" {
  expect_clues("""
    Mara walks+ home.
    James slowly opens+ the painted door.
    The old man closed< the stone steps.
    Her hands shake+.
    Rain fell<.
    The book lay< open.
    Mara put< it down.
    Mara glissaded< down the stone steps.
    Mara seems+ tired.
    In the hall a clock ticks+.
    The man in the coat watches+ the road.
    Mara walks+ to where she was< born.
    """)
}

test "nouns and adjectives aren't taken for verbs" {
  expect_clues("""
    The kitchen lights flickered<.
    The oak painted door opens+.
    A tall bearded man waits+.
    The sound of boot steps in the hall woke< her.
    Mara's hands shook<.
    Mara could see lights.
    Exhausted, soaked, Mara waits+.
    Two steps, heavy steps, a paper cut, a red rose.
    """)
}

test "Will and May can be people" {
  expect_clues("""
    Will walks+ home.
    May had< left.
    Will she walk home?
    Mara will see lights.
    She tells+ Will she loved< him.
    And will they walk home?
    Will they walk home?
    """)
}

test "a name's possessive can be just an apostrophe" {
  expect_clues("""
    James' hands shake+ in James' lap.
    Agnes' steps on Agnes' stairs woke< her.
    """)
}

// ---- A whole sentence's tense ----

test "a sentence in both tenses is in neither" {
  known = verbs.built_in()
  expect of_sentence(clues(narrated("I remember how he smiled."), known)) is none
  expect of_sentence(clues(narrated("I knew that he smiled."), known)) == :past
  expect of_sentence([]) is none
}

test "a phrase with a participle leaves a name's sentence as it leaves a pronoun's" {
  known = verbs.built_in()
  opening = each("Arms crossed", "Her eyes closed", "Head bent", "The door locked", "Jaw unhinged")
  rest = each("waits", "waited", "slowly opens the door", "put it down", "is late", "was late")
  expect of_sentence(clues(narrated("{opening}, {each("Mara", "Tom Lee")} {rest}."), known))
    == of_sentence(clues(narrated("{opening}, she {rest}."), known))
}
