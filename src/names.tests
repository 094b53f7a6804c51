// Whether a word is a name is decided by narration, grammar and subjects together, so these tests
// check whole scenes.
import ./drift
import ./helpers {
  Verdict, checked_chapter, checked_scene, speaking, strict_settings, told, verdict,
}

// ---- Any name is read as Tom is ----

// Names that could be taken for a plural, a verb, an adjective or a thing, and some that come
// close.
const names: List<Text> = "James Thomas Charles Agnes Holmes O'Connors JONES Mark Hope Will May Pat Chase Ross Rose Drew Brown White Long Young Little Sharp Grey Dawn Day".words()
  .map(name => "{name}")

// Parts of sentences about a character, whose name goes in place of the @.
table Opening | text: Str {
  alone       | "@"
  adverb      | "@ slowly"
  later       | "Then @"
  joined      | "Mara and @"
  object      | "Seeing @"
  after_place | "At the gate @"
  after_these | "Of these @"
  tag         | "\"Go,\" @"
  inverted    | "\"Go,\" said @, and"
  possessive  | "@'s hands"
  apostrophe  | "@' hands"
  contracted  | "@'d"
  told        | "She tells @ she"
  narrator    | "I"
  thing       | "The doors"
}

table Ending | text: Str {
  past       | "crossed the yard"
  present    | "opens the door"
  base       | "walk home"
  either     | "put it down"
  auxiliary  | "was late"
  unlisted   | "glissaded"
  inward     | "wondered why"
  speaking   | "says"
}

// Returns the verdict on a story about this character, with @ for his name wherever that's cited.
fn verdict_with_name(name: Str, story: Str) -> Verdict {
  possessive = if name.lower_ascii().ends_with("s") { "@' " } else { "@'s " }
  verdict(story.replace("@' ", possessive).replace("@", name)).replace(name, "@")
}

test "a character who's named twice is read as Tom is, whatever his name" (
  sentences: List<(Opening, Ending)>,
  pick: u8,
) {
  story = "For @. For @. "
    + sentences.map(((opening, ending)) => "{opening.text} {ending.text}. ").join("")
  expect verdict_with_name(names[pick % names.size], story) == verdict_with_name("Tom", story)
}

// In a long story, one sentence's part can be hidden by the others.
test "each single sentence about a character who's named twice is read as Tom's is" {
  story = "For @. For @. {each(Opening.all).text} {each(Ending.all).text}."
  for name in names {
    expect verdict_with_name(name, story) == verdict_with_name("Tom", story)
  }
}

test "a character who's named in a tag is read as Tom is, whatever his name" (
  sentences: List<(Opening, Ending)>,
  pick: u8,
  verb: u8,
  is_past: Bool,
) {
  tag = speaking(each("@", "@ softly", "@ Lee", "@ and Ann"), verb, if is_past { 2 } else { 1 })
  story = "\"Go,\" {tag}. @ wondered why. "
    + sentences.map(((opening, ending)) => "{opening.text} {ending.text}. ").join("")
  expect verdict_with_name(names[pick % names.size], story) == verdict_with_name("Tom", story)
}

// ---- What is a name, and what isn't ----

test "Mr Brown and Dawn are people" {
  expect told("Mr Brown ran. Brown sat.").tense == :past
  expect told("Dawn ran. Then Dawn sat.").person == :third
}

test "Dawn and Long aren't names if they only begin sentences, and Silence never is" {
  expect told("{each("Dawn", "Long")} came. ".repeat(2)).person is none
  expect told("For the Silence. Silence fell.").person is none
}

test "Dawn isn't a name for following a speech, or for speaking without one" {
  first = each(`"Go." Dawn came.`, `"Go." Dawn came and birds called.`, "*Go.* Dawn called.")
  expect told("{first} Dawn came.").person is none
}

test "words that are never names stay so, however often they begin a sentence" {
  expect told("{each("Fear", "Darkness", "There", "This")} came. ".repeat(2)).person is none
}

test "a family or a people is still plural" {
  expect told("The Smiths walk home. The Smiths never run.").tense == :present
}

// ---- Which text counts for a name ----

test "speech, thought, headings and other scenes don't count against a name" {
  found = checked_chapter(
    "A mark.\n# The mark\nMark ran. \"On your mark!\" *Wide of the mark.* Mark hid."
  )
  expect found[1].scene.telling.person == :third
}

test "a passage's names count for the whole scene" {
  expect told("James ran.\n<!-- slips: first -->\nI saw James. I hid.").person == :third
}

test "a note isn't checked, and its words don't count for or against a name" {
  found = checked_scene(
    "Mark ran.\n<!-- slips: I am on the mark. Gulls -->\nMark hid.",
    strict_settings(),
  )
  expect found.telling == drift.Telling { tense: :past, person: :third, slips: [] }
}

test "a comment's words don't count for or against a name" {
  found =
    checked_scene("Mark ran.  Mark hid. Gulls go. <!-- Off the mark. Gulls? -->", strict_settings())
  expect found.telling == checked_scene("Mark ran.  Mark hid. Gulls go.", strict_settings()).telling
}
