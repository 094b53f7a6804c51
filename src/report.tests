import ./helpers { jumble, usual_settings }
import ./stories { Plan }

fn checked(chapter: Str) -> List<Placed> {
  check.chapter(chapter.split_inclusive('\n'), usual_settings())
}

test "a fault is placed by its line, and by characters within the line" {
  expect findings("a", checked("# One\n\nYes.\n***\n***\nZoë said, “Go\nhome.\n")).lines() == [
    "a:3:1: scene 1: tense unknown, person unknown",
    "a:6:1: scene 2: past tense, not first person",
    "a:6:11: quote: this quotation is never closed",
    "    “Go home.",
  ]
}

test "a long quotation is cited by its ends" {
  expect findings("a", checked(`"a b c d e f g h i j k l m`))
    .ends_with("    \"a b c d e […] i j k l m\n")
}

test "a heading is narration, whatever marks it has" {
  expect separation("a", checked("# \"One\n\"Go.\"\n")).lines()
    == [`a:1:1: narration: [# "One\n]`, `a:2:1: speech: ["Go."]`, `a:2:6: narration: [\n]`]
}

test "control characters don't reach the terminal" {
  expect separation("a", checked("\u{1b}[2J\\\r\n"))
    == `a:1:1: narration: [\u{1b}[2J\\\u{d}\n]` + "\n"
  expect findings("a", checked("\"\u{1b}[2J")).ends_with("\"\u{fffd}[2J\n")
}

test "italics are thought, except inside speech" {
  expect separation("a", checked(`*No.* "*Go*."`)).lines()
    == ["a:1:1: thought: [*No.*]", "a:1:6: narration: [ ]", `a:1:7: speech: ["*Go*."]`]
}

test "findings come in the order of the text, and a slip cites its words" {
  chapter = "It was. It was. It was.\nIt is. It IS.\nShe waits. \"Go.\n"
  expect findings("a", checked(chapter)).lines() == [
    "a:1:1: scene 1: past tense, not first person",
    "a:2:4: tense: 3 sentences in the present tense, in a scene told in the past",
    "    is (2:4), IS (2:11), waits (3:5)",
    "a:3:12: quote: this quotation is never closed",
    "    \"Go.",
  ]
}

test "a long slip cites its first words, and says where it ends" {
  expect findings("a", checked("It was.\n".repeat(10) + "It is.\n".repeat(10)))
    .ends_with("is (17:4), is (18:4), and 2 more up to 20:4\n")
}

test "slips of person are worded for each direction" {
  expect findings("a", checked("He ran. ".repeat(4) + "\nI hid. We ate. My leg hurt.")).lines() == [
    "a:1:1: scene 1: past tense, not first person",
    "a:2:1: person: 3 sentences in the first person, in a scene that isn't told in it",
    "    I (2:1), We (2:8), My (2:16)",
  ]
  expect findings("a", checked("I ran. ".repeat(4) + "\nHe hid. He felt ill. Al ate.")).lines() == [
    "a:1:1: scene 1: past tense, first person",
    "a:2:1: person: 3 sentences without the narrator, in a scene told in the first person",
    "    He (2:1), He (2:9), felt (2:12), Al (2:22)",
  ]
}

fn strict_findings(chapter: Str) -> Text {
  settings = drift.Settings { ..usual_settings(), sustained: 1 }
  findings("a", check.chapter(chapter.split_inclusive('\n'), settings))
}

// Adds to the number of every scene in a report, and to the line of every place.
fn moved(report: Str, scene_count: Int, line_count: Int) -> Text {
  runs = report.bytes.chunks_by(byte => byte.is_digit())
  var output = List<u8>()
  for at, run in runs {
    if run.parse_digits(10) is some(number) and runs[at - 1].ends_with(": scene ") {
      output.extend("{number + scene_count}")
    } else if run.parse_digits(10) is some(line) and runs[at + 1] == ":".bytes {
      output.extend("{line + line_count}")
    } else {
      output.extend(run)
    }
  }

  output.utf8_lossy()
}

test "a scene's report is the same among any others, apart from its lines and its number" (
  before: List<u8>,
  plan: Plan,
  own: List<u8>,
  after: List<u8>,
) {
  parts = [
    "{jumble(before)}\n",
    "***\n{stories.written(plan).text}{jumble(own)}\n",
    "***\n{jumble(after)}",
  ]
  var expected = "", line_count = 0
  for part in parts {
    expected.add(moved(strict_findings(part), expected.count(": scene "), line_count))
    line_count += part.count("\n")
  }

  expect strict_findings(parts.join("")) == expected
}
