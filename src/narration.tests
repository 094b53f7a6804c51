import ./helpers { narrated }

fn split(scene: Str) -> Text {
  all = narrated(scene)
  sentences(all).map(span => all[span.from..span.to].map(word => word.key).join(" ")).join("|")
}

test "words keep their apostrophes and hyphens" {
  expect split("Zoë didn’t half-open the boys' door--no.")
    == "zoë didn't half-open the boys door no"
}

test "sentences end at stops and with paragraphs" {
  expect split("She left. Why? No!\n\nGone\n\nagain") == "she left|why|no|gone|again"
  expect split("Mr. J. Lee ran... and fell. So did I. Ow.") == "mr j lee ran and fell|so did i|ow"
}

test "speech is left out, and can end a sentence" {
  expect split(`"I am," she said. "I go," he said.`) == "she said|he said"
  expect split(`She said, "Go." He left.`) == "she said|he left"
  expect split(`She said, "Go," and left.`) == "she said and left"
}

expect narrated(`"Go," she said, and left`).map(word => word.lead)
  == [:other_voice, :space, :pause, :space]
