import ./paragraphs
import ./quotes

fn thoughts(scene: Str) -> List<Text> {
  text = scene.char_list()
  prose = paragraphs.find(text, 0)
  find(text, prose, quotes.find(text, prose).speech).map(thought => thought.text_in(text))
}

// ---- Where italics begin and end ----

test "italics in stars, underscores or tags are thought" {
  thought = each("*I go.*", "_I go._", "***I go.***", "<i>I go.</i>", "<EM>I go.</EM>", "*...go*")
  expect thoughts("She sat. {thought} She rose.") == [thought]
}

test "bold, stray and escaped stars and underscores aren't italics" {
  expect thoughts(`**Bold** snake_case, 2 * 3, f*ck, #*@!, a note,* ____ and \*this\*.`).is_empty()
}

test "italics inside italics are part of the thought" {
  expect thoughts("*I *do* go _now_ too.* She sat.") == ["*I *do* go _now_ too.*"]
}

test "a thought can span paragraphs" {
  expect thoughts("Oh. *One.\n\nTwo.* She sat.") == ["*One.\n\nTwo.*"]
  expect thoughts("*One.\n\n*Two.* She sat.") == ["*One.", "*Two.*"]
}

test "italics that are never closed end with their paragraph" {
  expect thoughts("*One.\n\nShe sat.\n\n*Two.* A note.*") == ["*One.", "*Two.*"]
}

test "italics can end inside a word" {
  expect thoughts("She was *un*happy. She walks.") == ["*un*"]
  expect thoughts("Two _Argo_s sailed. She walks.") == ["_Argo_"]
}

test "italics on the first part of any word leave the narration after them alone" {
  marker = each("*", "_", "***")
  part = "{marker}{each("un", "Argo", "Zoë", "4")}{marker}"
  before = "So. {part}{each("s", "happy")}.{each(" ", "\n\n")}"
  expect thoughts("{before}She walks.") == [part]
  expect thoughts("{before}*I go.* She walks.") == [part, "*I go.*"]
}

// ---- Italics and speech ----

test "italics that open in a speech end with it" {
  expect thoughts(`"Oh, *@#! it," he says. He sits.`).is_empty()
  expect thoughts(`"Open _config," he says. "A note_" He sits.`).is_empty()
  expect thoughts(`*He said "*@#!" and I go.* He sits.`) == [`*He said "*@#!" and I go.*`]
}

test "italics may overlap the edge of a speech" {
  expect thoughts(`"*Go"*, he says.`) == [`*Go"*`]
  expect thoughts(`*"Go*," he says.`) == [`*"Go*`]
}

test "italics may follow a speech directly, or end with a dash" {
  expect thoughts(`"Go."*I go on.* He sits.`) == ["*I go on.*"]
  expect thoughts("*Wait—*, he thinks.") == ["*Wait—*"]
}

test "a star in a speech doesn't end the thought around it" {
  thought = "*He said \"{each("a note*", "f*** off")}\" and I am cold.*"
  expect thoughts(thought + " He left.") == [thought]
}

test "italics that closed in a speech aren't taken up again by a later paragraph" {
  expect thoughts("*\"Go*,\" he said.\n\nShe walks.\n\nIt is f*** cold.") == [`*"Go*`]
}

// ---- Stray stars and starred-out words ----

// Words with stars or underscores that aren't meant as italics, or that are only part of one.
table Starred | text: Str {
  censored    | "f*ck"
  snake       | "snake_case"
  footnote    | "\"a note*\""
  cursed      | "\"f*** off\""
  underscored | "\"a note_ here\""
  emphatic    | "\"I *do*\""
}

test "a thought ends at its own closing marker, whatever stars are in it" (words: List<Starred>) {
  marker = each("*", "_", "***")
  thought = marker + words.map(word => "{word.text} ").join("") + "I am.{marker}"
  expect thoughts("So. {thought} She walks.") == [thought]
}

// What may be inside a thought in single stars, and what may come after one in its paragraph.
table Inside  | text: Str {
  plain       | "I am"
  starred_out | "f***"
  stopped     | "s***."
  accented    | "fé***,"
  censored    | "f**k"
  continued   | "f***ing"
  emphasis    | "*so*"
  nested      | "*oh f*** no*"
  bold        | "**so**"
  both        | "***so***"
  cursed      | "\"f*** off\""
  stray_bold  | "\"**so\""
}

table After   | is_thought: Bool | text: Str {
  plain       | false            | "She walks."
  thought     | true             | "*No.*"
  starred_out | true             | "*Oh, f*** it.*"
  cut_short   | true             | "*Oh, f***"
  both        | true             | "***No.***"
  bold        | false            | "**She walks.**"
  spoken      | false            | "\"A note*\""
  cursed      | false            | "\"Oh, f*** it.\""
  sum         | false            | "It is 2 * 3."
}

test "a thought ends at its last star, whatever words are starred out in it or after it" (
  inside: List<Inside>,
  after: List<After>,
) {
  ending = each("I go.*", "oh f***", "I want **out***")
  thought = "*So " + inside.map(word => "{word.text} ").join("") + ending
  rest = after.map(sentence => " He sits. {sentence.text}").join("")
  expect thoughts("So. {thought}{rest}\n\nA note* is here.")
    == [thought] + after.filter(sentence => sentence.is_thought).map(sentence => "{sentence.text}")
}

test "three stars end a thought for good if they also close bold, or don't follow a letter" {
  (before, thought) = each(
    ("", "*I want **out***"),
    ("", "*I **want to get out***"),
    ("**She said ", "*go***"),
    ("", "***I want out***"),
    ("", "*I want 5***"),
  )
  expect thoughts("{before}{thought} She walks. A note* is here.") == [thought]
}

test "three stars end italics inside a thought if the thought needs the later star" {
  thought = "*I think *oh f*** and I go.*"
  expect thoughts("{thought} She walks.") == [thought]
}

test "a starred-out word doesn't end a thought that began in an earlier paragraph" {
  thought = "*One **two.\n\nWhat the f*** is this?*"
  expect thoughts("{thought} She walks.") == [thought]
}
