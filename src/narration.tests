import ./helpers { narrated }

fn split(scene: Str) -> Text {
  all = narrated(scene)
  sentences(all).map(span => all[span.from..span.to].map(word => word.key).join(" ")).join("|")
}

// ---- Words ----

test "words keep their apostrophes and hyphens" {
  expect split("Zoë didn’t half-open the boys' door--no.")
    == "zoë didn't half-open the boys door no"
}

test "a backslash is never a word" { expect split(`Tom\\’s hat`) == "tom s hat" }

test "every word begins and ends with a letter" (picks: List<u8>) {
  pieces = ["a", `\`, "'", "-", ".", " "]
  scene = picks.map(pick => pieces[pick % pieces.size]).join("")
  for word in narrated(scene) { expect word.key.starts_with("a") and word.key.ends_with("a") }
}

expect narrated(`"Go," she said, and left`).map(word => word.lead)
  == [:other_voice, :space, :pause, :space]

fn recurring(scene: Str) -> Text {
  narrated(scene).filter(word => word.recurs_capitalized).map(word => word.key).join(" ")
}

test recurring {
  "Mark ran."                               => ""
  "Mark ran. MARK hid."                     => "mark mark"
  "Agnes’s hat fell. Agnes'd go."           => "agnes's agnes'd"
  "James ran for James' hat."               => "james james's"
  "A mark. Mark ran. Mark hid."             => ""
  "Mark ran. Mark hid the mark's edge."     => ""
  "O'Connors ran. O'Neils hid."             => ""
  `Mark ran. "Mark!"`                       => ""
  `Mark ran. "On your mark!" Mark stopped.` => "mark mark"
}

// ---- Sentences ----

test "sentences end at stops and with paragraphs" {
  expect split("She left. Why? No!\n\nGone\n\nagain") == "she left|why|no|gone|again"
  expect split("Mr. J. Lee ran... and fell. So did I. Ow.") == "mr j lee ran and fell|so did i|ow"
}

test "speech is left out, and can end a sentence" {
  expect split(`"I am," she said. "I go," he said.`) == "she said|he said"
  expect split(`She said, "Go." He left.`) == "she said|he left"
  expect split(`She said, "Go," and left.`) == "she said and left"
}

test "a thought is left out of the narration's sentences" {
  expect split("*I am lost,* she thought. _I go._ He left.") == "she thought|he left"
}

test "a sentence may end with an abbreviation or a letter" {
  expect split("She crossed Main St. She walks. It was plan B. The dog runs. An A! Tom sits.")
    == "she crossed main st|she walks|it was plan b|the dog runs|an a|tom sits"
}

test "a sentence ends before a word that could only begin one, whatever its last word" {
  last = each("home", "St", "Jr", "Dr", "B", "I", "the U.S", "3 a.m")
  next = each("She", "He's", "It", "I", "They", "The", "Then", "Her")
  expect split("It was {last}{each(".", "!", "?")} {next} ran.").count("|") == 1
}

test "a title or initials don't end the sentence before a name" {
  title = each("Mr.", "Dr.", "St.", "J.", "J. A.", "J.R.R.", "U.S.")
  expect not split("She met {title} {each("Lee", "May", "Who")} there.").contains("|")
}

test "a full stop beside just one digit still ends a sentence" {
  expect split(each("It was 10. 30 came.", "It was 10.Tom came.", "It was ten.30 came.")).count("|")
    == 1
}

const written_titles: List<Str> = [
  "Mr", "Mrs", "Ms", "Dr", "Prof", "Rev", "Capt", "Col", "Gen", "Lt", "Sgt", "Det", "Insp", "Supt",
  "Maj", "Cpl", "Pvt",
]

// Something with a full stop inside it.
type Dotted = price(u16, u8) | time(u8, u8) | version(u8, u8, u8) | titled(u8)

fn Dotted.written(self) -> Text {
  match self {
    :price(whole, part) => "${whole}.{part}"
    :time(hour, minute) => "{hour}.{minute}pm"
    :version(major, minor, patch) => "v{major}.{minor}.{patch}"
    :titled(pick) => "{written_titles[pick % written_titles.size]}. Hale"
  }
}

test "sentences are counted as they were written, whatever numbers and titles are in them" (
  written: List<List<Dotted>>,
) {
  scene = written.map(parts => "She saw {parts.map(it => "{it.written()} and ").join("")}me.")
  expect sentences(narrated(scene.join(" "))).size == written.size
}
