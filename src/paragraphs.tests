fn split(scene: Str) -> List<Text> {
  text = scene.char_list()
  find(text, 0).map(paragraph => paragraph.text_in(text))
}

expect split(each("", " \n\n")).is_empty()

test "blank lines separate paragraphs" {
  expect split("\nOne.\nTwo.\n \nThree.\n") == ["One.\nTwo.", "Three."]
  expect split("One.\r\n\r\nTwo.\r\n") == ["One.", "Two."]
}

test "without blank lines, each line is a paragraph" {
  expect split("One.\nTwo.\nThree.") == ["One.", "Two.", "Three."]
  expect split("A.\n\nB.\nC.\nD.\nE.\nF.\nG.").size == 7
  expect split("A.\n\nB.\nC.\nD.\nE.\nF.").size == 2  // Here a fifth of the breaks are blank.
}

test "wrapped lines stay together" {
  expect split("She went\nhome.\nShe slept.") == ["She went\nhome.\nShe slept."]
  expect split("I told\nMara.") == ["I told\nMara."]
}

test "an indent begins a paragraph in wrapped text" {
  expect split("\tShe went\nhome.\n\tYes.\n\tNo.") == ["She went\nhome.", "Yes.", "No."]
}

test "the text before the start is left out" {
  expect find("***\nOne.".char_list(), 4) == [Span { from: 4, to: 8 }]
}
