import ./helpers { narrated, usual_settings }

// Returns the sentence's subject, and the words that show it.
fn seen(text: Str) -> Text {
  sentence = narrated(text)
  known = usual_settings().verbs
  found = sighting(sentence, tense.clues(sentence, known), known)
  (["{found.subject.name}"] + found.clues.map(index => sentence[index].key)).join(" ")
}

test "any first-person word shows the narrator" {
  expect seen("He took my hand, and I’d let him.") == "narrator my i'd"
  expect seen("We told Mara I was late.") == "narrator we i"
  expect seen("The fault was mine.") == "narrator mine"
}

test "words that only look like the first person don't show the narrator" {
  expect seen(each("The old mine closed in World War I.", "The US lost.", "Dot the i.")) == "nobody"
  expect seen("I should go, she thought.") == "inner_life she thought"
}

test "the I of A.I. isn't the narrator" { expect seen("The A.I. woke.") != "narrator i" }

test "no initials show the narrator, whichever of them is an I" (
  before: List<u8>,
  after: List<u8>,
) {
  if before.is_empty() and after.is_empty() { return }

  initials = (before + [8] + after).map(pick => "{Char('A' + pick % 26)}.").join("")
  expect seen("The {initials} woke.") == "nobody"
}

test "he, she, you or a name shows that a sentence is about somebody else" {
  expect seen("Then she left.") == "somebody she"
  expect seen("Mara slowly left.") == "somebody mara"
  expect seen("He'd go.") == "somebody he'd"
  expect seen("You open the door.") == "somebody you"
  expect seen("Mara wondered why.") == "inner_life mara wondered"
  expect seen(each(`"I go," said Mara.`, `"I go," Mara said.`)) == "speech_tag mara"
  expect seen(each(`"Go." She left.`, "She said nothing.")) == "somebody she"
}

test "things aren't people" {
  expect seen(each("Rain fell.", "There was a door.", "Doors slammed.", "It was late.")) == "nobody"
}
