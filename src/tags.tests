import ./drift
import ./helpers { speaking, told, usual_settings }

// A speech stands in place of the #, and a speaker and a verb in place of the @.
table Placing | text: Str {
  after       | "# @."
  after_more  | "# @ with a smile."
  between     | "# @, #"
  comma       | "@, #"
  colon       | "@ to Ann: #"
  pondered    | "@ after some thought, #"
  bold        | "@ **loudly,** #"
  aside       | "@, *very* softly, #"
  inside      | "@, # and he left."
  wrapped     | "> @,\n> #"
  set_off     | "@:\n\n> #"
}

const speeches: List<Str> = [
  `"Go,"`,
  `"I go."`,
  "‘Why?’",
  "“But—”",
  `*"Go,"*`,
  `<i>'Go,'</i>`,
  `<em>"Go."</em>`,
  `**"Go,"**`,
]

const speakers: List<Str> = [
  "Tom",
  "She",
  "Mr Lee",
  "Mary Jane Smith",
  "Then at last he",
  "Ann turned and he softly",
]

data Tagged { placing: Placing, speech: u8, speaker: u8, verb: u8, form: u8 }

fn Tagged.written(self) -> Text {
  tag = speaking(speakers[@speaker % speakers.size], @verb, @form)
  @placing.text.replace("#", speeches[@speech % speeches.size]).replace("@", tag)
}

// Whether a narrator is reported missing while this paragraph is repeated.
fn loses_narrator_in(paragraph: Str) -> Bool {
  scene = "I sat.\n\n{"{paragraph}\n\n".repeat(6)}I left."
  telling = told(scene, drift.Settings { ..usual_settings(), person: :first })
  has_slip = telling.slips.any(slip => slip.departure is :into_person(_))
  expect telling.person == if has_slip { :third } else { :first }
  telling.person == :third
}

test "a narrator may listen to any tag, wherever its verb and its speech are" (tagged: Tagged) {
  expect not loses_narrator_in(tagged.written())
}

test "every verb of speaking makes a tag, in each of its forms" {
  expect not loses_narrator_in("\"Go,\" {speaking("he", u8(each(0..24)), u8(each(0..3)))}.")
}

test "a sentence that's no tag counts against the narrator, however near a speech it is" {
  expect loses_narrator_in(
    each(
      `Tom turned, "Go."`,
      `"Go." Tom left.`,
      `Tom added salt. "Go."`,
      `Tom added "Go."`,
      `"Go." It rained. Tom added salt.`,
      `"Go." Tom took the offer.`,
      `"Go." Tom ignored Ann's remarks.`,
      `"Go." Call left.`,
      `"Go," Tom thought, and said so.`,
      `Tom wondered why and said, "Go."`,
      `Tom said, "Go," and wondered why.`,
      `"Go," Tom added, though he hoped not.`,
      "\"Go.\"\n\nTom added salt.",
      `*Go.* Tom added salt.`,
      `*Why say "Go."* Tom added salt.`,
      `Tom said, *Go.*`,
    )
  )
}

test "a plain tag may follow a thought" { expect not loses_narrator_in("*Go,* Tom said.") }

test "a tag that shows the narrator counts as the first person" {
  tag = each(`"Go," I added. `, `Tom said to me, "Go." `)
  expect told("She sat. ".repeat(8) + tag.repeat(3)).slips.size == 1
}
