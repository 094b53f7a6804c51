import ./paragraphs
import ./quotes

fn thoughts(scene: Str) -> List<Text> {
  text = scene.char_list()
  prose = paragraphs.find(text, 0)
  find(text, prose, quotes.find(text, prose).speech).map(thought => thought.text_in(text))
}

test "each way to write italics" {
  thought = each("*I go.*", "_I go._", "***I go.***", "<i>I go.</i>", "<EM>I go.</EM>", "*...go*")
  expect thoughts("She sat. {thought} She rose.") == [thought]
}

test "other stars and underscores aren't italics" {
  expect thoughts(`**Bold** snake_case, 2 * 3, f*ck, #*@!, a note,* ____ and \*this\*.`).is_empty()
}

test "italics inside italics are part of the thought" {
  expect thoughts("*I *do* go _now_ too.* She sat.") == ["*I *do* go _now_ too.*"]
}

test "a thought can span paragraphs" {
  expect thoughts("Oh. *One.\n\nTwo.* She sat.") == ["*One.\n\nTwo.*"]
  expect thoughts("*One.\n\n*Two.* She sat.") == ["*One.", "*Two.*"]
}

test "italics that are never closed end with their paragraph" {
  expect thoughts("*One.\n\nShe sat.\n\n*Two.* A note.*") == ["*One.", "*Two.*"]
}

test "italics that open in a speech end with it" {
  expect thoughts(`"Oh, *@#! it," he says. He sits.`).is_empty()
  expect thoughts(`"Open _config," he says. "A note_" He sits.`).is_empty()
  expect thoughts(`*He said "*@#!" and I go.* He sits.`) == [`*He said "*@#!" and I go.*`]
}

test "italics may overlap the edge of a speech" {
  expect thoughts(`"*Go"*, he says.`) == [`*Go"*`]
  expect thoughts(`*"Go*," he says.`) == [`*"Go*`]
}

test "italics may follow a speech directly, or end with a dash" {
  expect thoughts(`"Go."*I go on.* He sits.`) == ["*I go on.*"]
  expect thoughts("*Wait—*, he thinks.") == ["*Wait—*"]
}

test "italics can end inside a word" {
  expect thoughts("She was *un*happy. She walks.") == ["*un*"]
  expect thoughts("Two _Argo_s sailed. She walks.") == ["_Argo_"]
}

test "a star in a speech doesn't end the thought around it" {
  thought = "*He said \"{each("a note*", "f*** off")}\" and I am cold.*"
  expect thoughts(thought + " He left.") == [thought]
}

// Words with stars or underscores that aren't meant as italics, or that are only part of one.
table Starred | text: Str {
  censored    | "f*ck"
  snake       | "snake_case"
  footnote    | "\"a note*\""
  cursed      | "\"f*** off\""
  underscored | "\"a note_ here\""
  emphatic    | "\"I *do*\""
}

test "a thought ends at its own closing marker, whatever stars are in it" (words: List<Starred>) {
  marker = each("*", "_", "***")
  thought = marker + words.map(word => "{word.text} ").join("") + "I am.{marker}"
  expect thoughts("So. {thought} She walks.") == [thought]
}

test "italics on the first part of any word leave the narration after them alone" {
  marker = each("*", "_", "***")
  part = "{marker}{each("un", "Argo", "Zoë", "4")}{marker}"
  before = "So. {part}{each("s", "happy")}.{each(" ", "\n\n")}"
  expect thoughts("{before}She walks.") == [part]
  expect thoughts("{before}*I go.* She walks.") == [part, "*I go.*"]
}

test "italics that closed in a speech aren't taken up again by a later paragraph" {
  expect thoughts("*\"Go*,\" he said.\n\nShe walks.\n\nIt is f*** cold.") == [`*"Go*`]
}
