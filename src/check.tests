import ./helpers {
  checked_chapter, checked_scene, jumble, strict_settings, usual_settings, verdict, with_notes,
}
import ./report
import ./stories { Marks, Plan }

// ---- Any text ----

test "any text is checked without a crash, and none of it is lost" (text: Text) {
  found = checked_chapter(text)
  expect found.flat_map(placed => placed.scene.as_written().0) == text.char_list()
  _ = report.findings("a", found) + report.separation("a", found)
}

test "any jumble is checked, and what's cited is where it's said to be" (picks: List<u8>) {
  text = jumble(picks)
  found = checked_chapter(text, strict_settings())
  lines = text.split('\n').map(line => line.char_list())

  for entry in report.findings("a", found).lines() {
    if entry.contains(": quote: ") {
      [_, line, column, ..] =
        entry.split(':').map(part => part.to_int() else 0) else panic("no place")
      expect "\"“”'‘’".char_list().has(lines[line - 1][column - 1])
    }
  }

  for placed in found {
    for fault in placed.scene.faults { expect placed.scene.voices[fault.at] is :speech }
  }
}

// ---- Sound stories, and those with a dropped mark ----

// Sound pieces of a story that's told in the past, and not in the first person. The speech and the
// thought are in the present and the first person, so any that leaked would be a slip.
table Piece       | voice: Voice | text: Str {
  plain           | :narration   | "She left."
  apostrophes     | :narration   | "The boys' dog didn't see 'em goin' by in '69."
  wrapped         | :narration   | "He sat\ndown."
  paragraph_break | :narration   | "\n\n"
  remark          | :speech      | "<I am here.>"
  dialect         | :speech      | "<'Tis the boys' dog, an' I'm keepin' 'im.>"
  cut_off         | :speech      | "<I am—>"
  emphatic        | :speech      | "<I *am* here!>"
  long_speech     | :speech      | "<I am here.\n\n<I stay.>"
  starred         | :thought     | "*I am lost.*"
  tagged          | :thought     | "<i>I'm lost.</i>"
  long_thought    | :thought     | "_I am lost.\n\nI stay._"
}

fn Piece.written(self, marks: Marks) -> Text {
  if @voice is not :speech { return @text }
  @text.replace("<", marks.open).replace(">", marks.close)
}

test "a sound story is separated as it was written, and has no findings" (
  pieces: List<Piece>,
  marks: Marks,
) {
  var text = "", expected = List<Voice>()
  for piece in [Piece.plain] + pieces {
    written = piece.written(marks)
    text.add(written + " ")
    expected += List.filled(written.char_count(), piece.voice) + [Voice.narration]
  }

  found = checked_scene(text, strict_settings())
  expect found.voices == expected
  expect not found.has_findings()
}

test "a story of any words is separated as it was written, and has no broken marks" (plan: Plan) {
  story = stories.written(plan)
  found = checked_scene(story.text, strict_settings())
  expect found.voices == story.voices
  expect found.faults.is_empty()
}

test "a story is told the same way, whatever is said or thought in it" (plan: Plan) {
  expect verdict(stories.written(plan).text) == verdict(stories.written(plan, is_muted: true).text)
}

test "a dropped mark is the only finding, in its own scene" (
  before: List<Piece>,
  after: List<Piece>,
  marks: Marks,
) {
  opening = before.map(piece => piece.written(marks) + " ").join("")
  ending = after.map(piece => " " + piece.written(marks)).join("")
  broken = each("{marks.open}I am here. She left.", "I am here.{marks.close}")
  found =
    checked_chapter("{opening}She left. {broken} She left.\n\nHe sat.{ending}\n***\n{opening}")

  expect found[0].scene.faults.size == 1
  expect found[0].scene.telling.slips.is_empty()
  expect found[1].scene == checked_chapter("***\n{opening}")[0].scene
}

test "a mark that's dropped in a story of any words is its only fault, and leaks no speech" (
  before: Plan,
  after: Plan,
  marks: Marks,
) {
  opening = stories.written(before).text + "\n\nShe left.\n\n"
  (broken, breakage, offset) = each(
    ("{marks.open}I am here.", quotes.Breakage.unclosed, 0),
    ("I am here.{marks.close}", quotes.Breakage.unopened, 10),
  )

  // An unclosed quotation can take the closing mark of a phrase such as 'all right.'
  ending = stories.written(after.filter(part => part is not :in_passing(_, _)))
  from = opening.char_count()
  found = checked_scene("{opening}{broken}\n\n{ending.text}", strict_settings())
  expect found.faults.map(fault => (fault.breakage, fault.at)) == [(breakage, from + offset)]
  expect found.voices[from..]
    == List.filled(11, Voice.speech) + [Voice.narration, :narration] + ending.voices
}

// ---- Markup ----

test "an apostrophe that's escaped for Markdown is still one" {
  found = checked_scene(`She didn\'t go. I am here. He didn\'t stay.`, strict_settings())
  expect not found.voices.has(:speech)
  expect found.telling.tense == :past
}

test "a story reads the same with a backslash before each straight mark" (plan: Plan) {
  plain = stories.written(plan).text
  escaped = plain.replace("'", `\'`).replace("\"", `\"`)
  found = checked_scene(escaped, strict_settings())
  expect found.faults.is_empty()
  expect List
      .filled_by(found.text.size, at => at)
      .filter(at => found.text[at] != '\\')
      .map(at => found.voices[at])
    == stories.written(plan).voices

  expect verdict(escaped).replace(`\`, "") == verdict(plain)
}

test "bold doesn't hide a slip" {
  past = "She ran. She hid. She sat. She ate. "
  slip = each(
    "<b>She walks.</b> <b>She sits.</b> <b>She waits.</b>",
    "She __walks__. She __sits__. She __waits__.",
  )
  expect checked_chapter(past + slip)[0].scene.telling.slips.size == 1
}

test "narration reads the same whichever of its words are in bold" (
  plan: Plan,
  is_bold: List<Bool>,
) {
  (open, close) = each(("**", "**"), ("__", "__"), ("<b>", "</b>"), ("<STRONG>", "</STRONG>"))
  story = stories.written(plan)
  var bold = "", at = 0
  for index, word in story.text.split(' ').list() {
    is_plain_word = not word.is_empty() and word.bytes.all(b => b.is_letter())
    is_chosen = is_plain_word and story.voices[at] is :narration and is_bold.get(index) != false
    bold.add(if is_chosen { "{open}{word}{close} " } else { "{word} " })
    at += word.char_count() + 1
  }

  expect verdict(bold) == verdict(story.text)
}

// ---- Scene breaks ----

// Whatever is left open before the line, it must do all that "* * *" does.
fn expect_break(line: Str, before: [u8], after: [u8]) {
  opening = "He left. \"Go. {jumble(before)}\n"
  ending = "\n{jumble(after)} She walks. Stop,\" he says."
  found = checked_chapter(opening + line + ending)
  expect report.findings("a", found)
    == report.findings("a", checked_chapter(opening + "* * *" + ending))

  alone = checked_chapter(line + ending).map(placed => placed.scene)
  expect found.last_items(alone.size).map(placed => placed.scene) == alone
}

data Ornament { pick: u8, is_escaped: Bool, is_spaced: Bool }

fn Ornament.written(self) -> Text {
  shapes = "*-_~#=+•·⁂§◆◇❦—–".char_list()
  escape = if @is_escaped { `\` } else { "" }
  space = if @is_spaced { " " } else { "" }
  "{escape}{shapes[@pick % shapes.size]}{space}"
}

test "any row of ornaments ends a scene, whichever of them are escaped" (
  first: Ornament,
  rest: List<Ornament>,
  before: List<u8>,
  after: List<u8>,
) {
  expect_break(([first] + rest).map(ornament => ornament.written()).join(""), before, after)
}

table Heading | text: Str {
  numbered    | "Chapter 2"
  roman       | "PART IV"
  spelled     | "Scene Twenty-One"
  titled      | "Chapter 3: The \"Ferry"
  italic      | "Part Two — The *Ferry*"
  lone        | "Epilogue"
  markdown    | "## The Ferry"
  large       | "Chapter One Hundred and Twelve"
  lone_titled | "Prologue: The Ferry"
  lone_dashed | "EPILOGUE — Ten Years On"
  interlude   | "Interlude II"
  spaced      | "Chapter 2 One for the Road"
}

test "any heading ends a scene, whether it's plain or bold" (
  heading: Heading,
  before: List<u8>,
  after: List<u8>,
) {
  bold = each("", "**", "__")
  spaced = heading.text.replace(" ", each(" ", "\t", "\u{a0}"))
  expect_break(" {bold}{spaced}{bold} \r", before, after)
}

// The kinds of word in a title, and whether one may begin it or come later.
table TitleWord | may_begin: Bool | may_follow: Bool | words: Str {
  capitalized   | true            | true             | "Ferry|I|One|The|Éire|Tom's|Half-open|HOME"
  numeric       | true            | true             | "39|2nd|1,001"
  minor         | false           | true             | "a|an|the|and|or|of|in|on|at|to|for|with|from|by"
  ordinary      | false           | false            | "wrote|was|into|himself|élan|half-open"
}

// A word stands in place of the @.
const punctuations: List<Text> = [
  "@", "@", "@,", "@?", "@.", "@:", "\"@\"", "‘@’", "(@)", "…@", "*@*", "<i>@</i>", "@ &", "@ —",
]

data Titled { kind: TitleWord, pick: u8, punctuation: u8 }

type Title = List<Titled> where 1 <= it.size <= 5

fn Titled.written(self) -> Text {
  choices = @kind.words.split('|').list()
  punctuations[@punctuation % punctuations.size].replace("@", choices[@pick % choices.size])
}

// The title opens with The, since a first word such as One or 39 could be more of the number.
test "a title after just a space makes a heading if it has a title's capitals" (
  title: Title,
  before: List<u8>,
  after: List<u8>,
) {
  number = each("Chapter 2", "PART IV", "Scene two", "Chapter one hundred and six")
  bold = each("", "**")
  words = title.map(word => word.written()).join(" ")
  line = "{bold}{number} The {words} End{bold}"
  if title.all(word => word.kind.may_follow) {
    expect_break(line, before, after)
  } else {
    expect checked_chapter("He left.\n{line}\nShe walks.").size == 1
  }
}

test "a title's first word needs a capital or a digit, whatever its punctuation" (first: Titled) {
  // Before a separator, "and" is read as part of the number, and the line is a heading anyway.
  word = first.written()
  is_heading = first.kind.may_begin or word is "and." | "and:" | "and —"
  scene_count = checked_chapter("He left.\nChapter 2 {word} of the Ferry\nShe walks.").size
  expect scene_count == if is_heading { 2 } else { 1 }
}

test "a mark that's forgotten in a title changes nothing in the scenes around it" (title: Title) {
  words = title.map(word => word.written()).join(" ")
  (open, close) = each(("\"", "\""), ("‘", "’"))
  (before, after) = ("He left.\n\nChapter 2 The ", "\n\nShe walks.\n***\nI ran.")
  sound = checked_chapter("{before}{open}{words}{close}{after}")
  broken = checked_chapter(before + each("{open}{words}", "{words}{close}") + after)
  expect broken.map(placed => placed.lines) == sound.map(placed => placed.lines)
}

test "any break ends a scene when it's centred" (
  heading: Heading,
  ornament: Ornament,
  before: List<u8>,
  after: List<u8>,
) {
  line = each(heading.text, "**{heading.text}**", ornament.written().repeat(3), "<hr>")
  centred =
    each("<center>@</center>", " <CENTER> @ </Center>\r", "<center><center>@</center></center>")
  expect_break(centred.replace("@", line), before, after)
}

// ---- Block quotes ----

// Puts a prefix before each of the lines in `quoted`, and expects the marks to be read as before.
fn expect_same_in_block_quote(lines: [Str], quoted: Span, prefix: Str) {
  var changed = List<Text>(), moved_to = List<Int>(), added = 0
  for index, line in lines {
    marker = if index < quoted.from or index >= quoted.to {
      ""
    } else if line is "\n" | "\r\n" {
      prefix.trim_end()
    } else {
      prefix
    }

    changed.push("{marker}{line}")
    added += marker.size
    for _ in line.chars { moved_to.push(moved_to.size + added) }
  }

  before = scene(lines, usual_settings())
  after = scene(changed.map(line => line[..]), usual_settings())
  expect after.faults.map(fault => (fault.breakage, Int(fault.at)))
    == before.faults.map(fault => (fault.breakage, moved_to[fault.at]))
  expect moved_to.map(at => after.voices[at] is :speech)
    == before.voices.map(voice => voice is :speech)
}

const block_prefixes: List<Str> = ["> ", ">> ", "> > "]

test "any lines of a jumble have the same speech and broken marks in a block quote" (
  picks: List<u8>,
  skipped: u8,
  kept: u8,
) {
  // A first line that's a break isn't prose, so it stays outside the quote.
  text = jumble(picks).replace("***", ">")
  lines = text.split_inclusive('\n')
  heading_lines = lines.first_items(1).count(line => scenes.is_break(line))
  from = min(heading_lines + skipped % 4, lines.size)
  to = max(from, lines.size - kept % 4)
  expect_same_in_block_quote(lines, Span { from, to }, each(block_prefixes))
}

test "a story in any layout has the same speech and broken marks in a block quote" (plan: Plan) {
  (gap, ending) =
    each(("\n\n", "\n"), ("\n", "\n"), ("\n\t", "\n"), ("\n ", "\n"), ("\n\n", "\r\n"))
  text = stories.written(plan).text.replace("\n\n", gap).replace("\n", ending)
  lines = text.split_inclusive('\n')
  expect_same_in_block_quote(lines, Span { from: 0, to: lines.size }, each(block_prefixes))
}

test "a wrapped title of any length has the same speech and broken marks in a block quote" {
  text = "'{"Long,\n".repeat(each(0..25))}Days' ending came.\n\nHe sat.\n\n".repeat(2)
  lines = text.split_inclusive('\n')
  expect_same_in_block_quote(lines, Span { from: 0, to: lines.size }, each(block_prefixes))
}

test "a line of a block quote is no break, and its narration is checked where it stands" {
  line = each("* * *", "Chapter 2 The Ferry", "# Two", "<center>---</center>")
  found = checked_chapter(
    "> She ran. She hid. She sat. She ate.\n>\n> {line}\n>\n>> He waits. He sits.\n> He eats."
  )
  expect report.findings("a", found) == """
    a:1:1: scene 1: past tense, not first person
    a:5:7: tense: 3 sentences in the present tense, in a scene told in the past
        waits (5:7), sits (5:17), eats (6:6)

    """
}

test "a > that doesn't begin its line is ordinary punctuation" {
  expect checked_scene(
    "\"One.\n\n{each(" >", "So >", ">  >")} \"Two.\"",
    strict_settings(),
  ).faults.size == 1
}

// ---- Notes ----

// Returns each line of a chapter with its voices.
fn voiced_lines(chapter: Str) -> List<(Text, List<Voice>)> {
  assigned = checked_chapter(chapter).flat_map(placed => placed.scene.as_written().1)
  var lines = List<(Text, List<Voice>)>(), from = 0
  for line in chapter.split_inclusive('\n') {
    lines.push((line, assigned[from..from + line.char_count()]))
    from += line.char_count()
  }

  expect from == assigned.size
  lines
}

test "a note is narration, and changes no other line's voices and no broken mark" (
  plan: Plan,
  scraps: List<u8>,
  picks: List<(u8, u8)>,
) {
  gap = each("\n\n", "\n", "\n>\n> ")
  plain = (stories.written(plan).text + jumble(scraps)).replace("\n\n", gap)
  noted = with_notes(plain, picks)
  lines = voiced_lines(noted)
  expect lines.filter(line => not line.0.contains("<!--")) == voiced_lines(plain)
  expect lines.all(line => not line.0.contains("<!--") or line.1.all(voice => voice is :narration))
  expect checked_chapter(noted).flat_map(placed => placed.scene.faults)
    == checked_chapter(plain).flat_map(placed => placed.scene.faults)
}

test "a note changes no other line's voices, even inside a comment" (
  scraps: List<(List<u8>, Bool)>,
  picks: List<(u8, u8)>,
) {
  plain = scraps.map(((text, opens)) => jumble(text) + if opens { "<!--" } else { "-->" }).join("")
  expect voiced_lines(with_notes(plain, picks)).filter(line => not notes.is_note(line.0))
    == voiced_lines(plain)
}
