import ./helpers { checked_chapter, jumble, strict_settings, with_notes }
import ./scenes
import ./stories { Plan }

fn strict_findings(chapter: Str) -> Text {
  findings("a", checked_chapter(chapter, strict_settings()))
}

// ---- Wording and order ----

test "a fault is placed by its line, and by characters within the line" {
  expect findings("a", checked_chapter("# One\n\nYes.\n***\n***\nZoë said, “Go\nhome.\n")).lines()
    == [
      "a:3:1: scene 1: tense unknown, person unknown",
      "a:6:1: scene 2: past tense, not first person",
      "a:6:11: quote: this quotation is never closed",
      "    “Go home.",
    ]
}

test "a long quotation is cited by its ends" {
  expect findings("a", checked_chapter(`"a b c d e f g h i j k l m`))
    .ends_with("    \"a b c d e […] i j k l m\n")
  expect findings("a", checked_chapter(`"a b c d e f g h i j k l`)).ends_with("e f g h i j k l\n")
}

test "a quotation that's unclosed inside a speech is cited to the end of the speech" {
  expect findings("a", checked_chapter(`"He said, 'Go." She sat.`)).ends_with("\n    'Go.\"\n")
}

test "findings come in the order of the text, and a slip cites its words" {
  chapter = "It was. It was. It was.\nIt is. It IS.\nShe waits. \"Go.\n"
  expect findings("a", checked_chapter(chapter)).lines() == [
    "a:1:1: scene 1: past tense, not first person",
    "a:2:4: tense: 3 sentences in the present tense, in a scene told in the past",
    "    is (2:4), IS (2:11), waits (3:5)",
    "a:3:12: quote: this quotation is never closed",
    "    \"Go.",
  ]
}

test "a long slip cites its first words, and says where it ends" {
  expect findings("a", checked_chapter("It was.\n".repeat(10) + "It is.\n".repeat(10)))
    .ends_with("is (17:4), is (18:4), and 2 more up to 20:4\n")
  expect findings("a", checked_chapter("It was.\n".repeat(10) + "It is.\n".repeat(8)))
    .ends_with("is (17:4), is (18:4)\n")
}

test "slips of person are worded for each direction" {
  expect findings("a", checked_chapter("He ran. ".repeat(4) + "\nI hid. We ate. My leg hurt."))
      .lines()
    == [
      "a:1:1: scene 1: past tense, not first person",
      "a:2:1: person: 3 sentences in the first person, in a scene that isn't told in it",
      "    I (2:1), We (2:8), My (2:16)",
    ]
  expect findings("a", checked_chapter("I ran. ".repeat(4) + "\nHe hid. He felt ill. Al ate."))
      .lines()
    == [
      "a:1:1: scene 1: past tense, first person",
      "a:2:1: person: 3 sentences without the narrator, in a scene told in the first person",
      "    He (2:1), He (2:9), felt (2:12), Al (2:22)",
    ]
}

test "control characters don't reach the terminal" {
  expect separation("a", checked_chapter("\u{1b}[2J\\\r\n"))
    == `a:1:1: narration: [\u{1b}[2J\\\u{d}\n]` + "\n"
  expect findings("a", checked_chapter("\"\u{1b}[2J")).ends_with("\"\u{fffd}[2J\n")
}

// ---- Voices ----

test "a heading is narration, whatever marks it has" {
  expect separation("a", checked_chapter("# \"One\n\"Go.\"\n")).lines()
    == [`a:1:1: narration: [# "One\n]`, `a:2:1: speech: ["Go."]`, `a:2:6: narration: [\n]`]
}

test "italics are thought, except inside speech" {
  expect separation("a", checked_chapter(`*No.* "*Go*."`)).lines()
    == ["a:1:1: thought: [*No.*]", "a:1:6: narration: [ ]", `a:1:7: speech: ["*Go*."]`]
}

// ---- Notes ----

test "a note inside a speech is narration, and isn't cited with it" {
  chapter = "\"Go,\n> <!-- slips: past -->\nnow. She sat."
  expect separation("a", checked_chapter(chapter)).lines() == [
    `a:1:1: speech: ["Go,\n]`,
    `a:2:1: narration: [> <!-- slips: past -->\n]`,
    "a:3:1: speech: [now. She sat.]",
  ]
  expect findings("a", checked_chapter(chapter)).ends_with("\n    \"Go, now. She sat.\n")
}

test "a mistaken note is cited from its <, after its scene's line and before the next line's findings" {
  chapter = "***\n\u{a0}<!-- slips: a b c d e f g h i j\u{1b} -->\r\n> <!--slips:end-->\n\"Go."
  expect findings("a", checked_chapter(chapter)).lines() == [
    "a:4:1: scene 1: tense unknown, person unknown",
    "a:2:2: note: this note can't be read",
    "    <!-- slips: a b c […] g h i j\u{fffd} -->",
    "a:3:3: note: this note has no passage",
    "    <!--slips:end-->",
    "a:4:1: quote: this quotation is never closed",
    "    \"Go.",
  ]
}

test "only a line that begins with a note has one, and a note's line has no comment" {
  expect strict_findings("It was. <!-- slips: so -->\n<!-- a --><!-- slips: so -->").lines().size
    == 1
  expect strict_findings("<!-- slips: past --> <!-- a\nIt was. -->").lines() == [
    "a:2:1: scene 1: past tense, person unknown",
    "a:1:1: note: this note can't be read",
    "    <!-- slips: past --> <!-- a",
  ]
}

test "a note inside a comment still works, and doesn't end the comment" {
  chapter = "It was. <!-- cut\n<!-- slips: present -->\n<!-- slips: so -->\n\"I am. --> It was."
  expect strict_findings(chapter).lines() == [
    "a:1:1: scene 1: past tense, person unknown",
    "a:3:1: note: this note can't be read",
    "    <!-- slips: so -->",
    "a:4:15: tense: 1 sentence in the past tense, where the present was agreed",
    "    was (4:15)",
  ]
}

// ---- Comments ----

test "lines and columns count comments, and what's cited leaves them out" {
  chapter = "<!-- Zoë --> It was. It was. <!-- a\n\nb --> It i<!-- -->s. <!---->\"Go<!-- \" -->."
  expect strict_findings(chapter).lines() == [
    "a:1:14: scene 1: past tense, person unknown",
    "a:3:10: tense: 1 sentence in the present tense, in a scene told in the past",
    "    is (3:10)",
    "a:3:29: quote: this quotation is never closed",
    "    \"Go.",
  ]
}

test "a heading may have a comment, even one that runs on" {
  comment = each("<!-- \"I\" -->\n\n", "<!-- \"I am.\nI go. --> \"Two\n")
  expect strict_findings("# One {comment}It was.") == "a:3:1: scene 1: past tense, person unknown\n"
}

test "taking out a comment that runs over several lines makes no break" {
  expect strict_findings("Chapter 2 <!-- re\nname -->\nIt was.\n<!-- Cut\nit? --> ---\nIt was.")
    == "a:1:1: scene 1: past tense, person unknown\n"
}

test "a break with a comment still stops an earlier one that was left open" {
  expect strict_findings("It was. <!-- cut\n*** <!-- Cut? -->\nIt is.")
    == strict_findings("It was. <!-- cut\n***\nIt is.")
}

test "a line that's left out for a comment is narration, even inside a speech" {
  expect separation("a", checked_chapter("> \"Go,\n> <!-- a\n> b --> \n> now.\"")).lines() == [
    "a:1:1: narration: [> ]",
    `a:1:3: speech: ["Go,\n]`,
    `a:2:1: narration: [> <!-- a\n> b --> \n]`,
    `a:4:1: speech: [> now."]`,
  ]
}

// ---- Drawn chapters ----

type Plans = List<Plan> where it.size <= 3

// Its slips have more words than are cited, and wide characters before them.
const long_slips = "“Zoë—😀”\tshe ran.\n".repeat(11) + "Zoë—😀—I wait.\n".repeat(10)

fn drawn_chapter(plans: [Plan], scraps: [u8], picks: [(u8, u8)], line_ending: Str) -> Text {
  scenes = plans.map(plan => stories.written(plan).text) + [jumble(scraps)]
  noted = with_notes(scenes.join("\n# Zoë\n"), picks)
  "{noted}\n# Zoë\n{long_slips}".replace("\n", line_ending)
}

// A comment, and where it goes: inside a line, or before it with a line of its own.
data Remark { line: u8, column: u8, has_own_line: Bool, wording: List<u8> }

// No line of it is a scene break.
fn Remark.written(self) -> Text { "<!--{jumble(@wording).replace("\n", "\nso")}-->" }

// Returns the chapter with the remarks, and the new LINE:COLUMN for each of its old ones.
fn with_remarks(chapter: Str, remarks: [Remark]) -> (Text, Map<Text, Text>) {
  lines = chapter.split_inclusive('\n')
  var text = "", places = Map<Text, Text>(), new_line = 1, new_column = 1
  for index, line in lines {
    // A comment would change what any other line is, or take it away.
    has_text = not notes.is_note(line) and not block_quotes.is_space_and_markers(line.char_list())
    is_break = scenes.is_break(line)
    here = remarks.filter(remark => remark.line % lines.size == index)
    chars = line.char_list()
    for column, c in chars {
      above = here.filter(it => it.has_own_line and column == 0).map(it => "> {it.written()} \n")
      inside = here
        .filter(it => not it.has_own_line and has_text and it.column % chars.size == column)
        .map(it => if is_break { it.written().replace("\n", " ") } else { it.written() })
      for added in "{(above + inside).join("")}{c}".chars {
        places["{index + 1}:{column + 1}"] = "{new_line}:{new_column}"
        text.push_char(added)
        new_column += 1
        if added == '\n' {
          new_line += 1
          new_column = 1
        }
      }
    }
  }

  (text, places)
}

// Adds to the number of every scene in a report, and to the line of every place.
fn moved(report: Str, scene_count: Int, line_count: Int) -> Text {
  runs = report.bytes.chunks_by(byte => byte.is_digit())
  var output = List<u8>()
  for at, run in runs {
    if run.parse_digits(10) is some(number) and runs[at - 1].ends_with(": scene ") {
      output.extend("{number + scene_count}")
    } else if run.parse_digits(10) is some(line) and runs[at + 1] == ":".bytes {
      output.extend("{line + line_count}")
    } else {
      output.extend(run)
    }
  }

  output.utf8_lossy()
}

test "a scene's report is the same among any others, apart from its lines and its number" (
  picks: List<(u8, u8)>,
  before: List<u8>,
  plan: Plan,
  own: List<u8>,
  after: List<u8>,
) {
  parts = [
    with_notes("{jumble(before)}\n", picks.first_items(picks.size / 2)),
    "***\n" + with_notes("{stories.written(plan).text}{jumble(own)}\n", picks.last_items(2)),
    "***\n" + with_notes(jumble(after), picks.last_items(1)),
  ]
  var expected = "", line_count = 0
  for part in parts {
    expected.add(moved(strict_findings(part), expected.count(": scene "), line_count))
    line_count += part.count("\n")
  }

  expect strict_findings(parts.join("")) == expected
}

// Returns the chapter from LINE:COLUMN on, as an editor would find it.
fn text_from(chapter: Str, place: Str) -> Text {
  [line, column] = place.split(':').map(part => part.to_int() else panic("{place} is no place"))
    else panic("{place} is no place")
  lines = chapter.split_inclusive('\n')
  chars = lines[line - 1].char_list()
  expect 1 <= column <= chars.size
  Span { from: column - 1, to: chars.size }.text_in(chars) + lines[line..].join("")
}

// Returns the place that an entry begins with, and the rest of the entry.
fn split_entry(entry: Str) -> (Str, Str) {
  (place, some(rest)) = entry.trim_prefix("a:").cut_text(": ") else panic("{entry} is no entry")
  (place, rest)
}

// `cited` is a slip's second line, and `words` are all that gave it away.
fn expect_cited(chapter: Str, slip_place: Str, cited: Str, words: [Text]) {
  (listed, more) = cited.trim().cut_text(", and ")
  items = listed.split_text(", ")
  expect items.size == min(words.size, 8)
  for index, item in items {
    (word, some(place)) = item.trim_suffix(")").cut_text(" (") else panic("{item} has no place")
    expect word == words[index] and text_from(chapter, place).starts_with(word)
    if index == 0 { expect place == slip_place }
  }

  expect (more is none) == (words.size <= 8)
  if more is some(rest) {
    (count, some(place)) = rest.cut_text(" more up to ") else panic("{rest} has no place")
    expect count.to_int() == words.size - 8
    expect text_from(chapter, place).starts_with(words[words.size - 1])
  }
}

test "every finding is printed, and each word that it cites is at its line and column" (
  plans: Plans,
  scraps: List<u8>,
  picks: List<(u8, u8)>,
) {
  chapter = drawn_chapter(plans, scraps, picks, each("\n", "\r\n"))
  found = checked_chapter(chapter, strict_settings())
  slips = found.flat_map(placed => {
    placed.scene.telling.slips
      .sorted_by(slip => slip.clues[0].from)
      .map(slip => slip.clues.map(clue => clue.text_in(placed.scene.text)))
  })

  report = findings("a", found)
  lines = report.lines()
  var printed_count = 0
  for index, line in lines {
    if line.starts_with("a:")
        and split_entry(line) is (place, rest)
        and rest.cut(':').0 is "tense" | "person" {
      expect_cited(chapter, place, lines[index + 1], slips[printed_count])
      printed_count += 1
    } else if line.starts_with("a:")
        and split_entry(line) is (place, rest)
        and rest.starts_with("note") {
      expect text_from(chapter, place).starts_with(lines[index + 1].trim())
    }
  }

  expect printed_count == slips.size >= 2
  expect report.count(": note: ") == found.sum(placed => placed.scene.mistakes.size)
  expect report.count(": quote: ") == found.sum(placed => placed.scene.faults.size)
}

test "the passages that are listed make up the chapter, and each is at its line and column" (
  plans: Plans,
  scraps: List<u8>,
  picks: List<(u8, u8)>,
  remarks: List<Remark>,
) {
  (chapter, _) = with_remarks(drawn_chapter(plans, scraps, picks, "\n"), remarks)
  var rest = chapter[..]
  for entry in separation("a", checked_chapter(chapter)).lines() {
    (place, listed) = split_entry(entry)
    expect text_from(chapter, place) == rest
    (_, some(shown)) = listed.trim_suffix("]").cut('[') else panic("{entry} has no passage")
    passage =
      shown.split_text(`\\`).map(part => part.replace(`\n`, "\n").replace(`\u{9}`, "\t")).join(`\`)
    expect rest.starts_with(passage)
    rest = rest[passage.size..]
  }

  expect rest.is_empty()
}

// Gives every LINE:COLUMN in a report its new place.
fn relocated(report: Str, places: Map<Text, Text>) -> Text {
  runs = report.bytes.chunks_by(byte => byte.is_digit() or byte == ':').map(run => run.utf8_lossy())
  runs
    .map(run => {
      place = run.trim_chars(":")
      if places.get(place) is some(moved_to) { run.replace(place, moved_to) } else { run }
    })
    .join("")
}

test "whatever comments say, and wherever they are, they only move a chapter's findings" (
  plans: Plans,
  scraps: List<u8>,
  picks: List<(u8, u8)>,
  remarks: List<Remark>,
) {
  chapter = drawn_chapter(plans, scraps, picks, each("\n", "\r\n"))
  (commented, places) = with_remarks(chapter, remarks)
  expect strict_findings(commented) == relocated(strict_findings(chapter), places)
}
