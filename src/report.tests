fn checked(chapter: Str) -> List<Placed> { check.chapter(chapter.split_inclusive('\n')) }

test "a fault is placed by its line, and by characters within the line" {
  expect findings("a", checked("# One\n\nYes.\n***\n***\nZoë said, “Go\nhome.\n")).lines() == [
    "a:3:1: scene 1",
    "a:6:1: scene 2",
    "a:6:11: quote: this quotation is never closed",
    "    “Go home.",
  ]
}

test "a long quotation is cited by its ends" {
  expect findings("a", checked(`"a b c d e f g h i j k l m`))
    .ends_with("    \"a b c d e […] i j k l m\n")
}

test "a heading is narration, whatever marks it has" {
  expect separation("a", checked("# \"One\n\"Go.\"\n")).lines()
    == [`a:1:1: narration: [# "One\n]`, `a:2:1: speech: ["Go."]`, `a:2:6: narration: [\n]`]
}

test "control characters don't reach the terminal" {
  expect separation("a", checked("\u{1b}[2J\\\r\n"))
    == `a:1:1: narration: [\u{1b}[2J\\\u{d}\n]` + "\n"
  expect findings("a", checked("\"\u{1b}[2J")).ends_with("\"\u{fffd}[2J\n")
}

test "italics are thought, except inside speech" {
  expect separation("a", checked(`*No.* "*Go*."`)).lines()
    == ["a:1:1: thought: [*No.*]", "a:1:6: narration: [ ]", `a:1:7: speech: ["*Go*."]`]
}
