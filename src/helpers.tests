import ./drift
import ./narration
import ./paragraphs
import ./quotes
import ./verbs
import ./voices
import ./words { Word }

// Returns the words of a scene's narration.
pub fn narrated(scene: Str) -> List<Word> {
  text = scene.char_list()
  prose = paragraphs.find(text, 0)
  assigned = voices.assign(text.size, quotes.find(text, prose).speech, [])
  narration.words(narration.only(text, assigned), prose, assigned)
}

const built_in_verbs = verbs.built_in()

pub fn usual_settings() -> drift.Settings { drift.Settings { verbs: built_in_verbs, sustained: 3 } }

const scraps: List<Text> = "\"|“|”|'|‘|’|*|_|<i>|</i>|\n|\n\n|\n***\n| | |.|,|—|é|6|em|s|I am |she said|Al |went |\\|<b>|-".split(
  '|'
).map(scrap => "{scrap}")

pub fn jumble(picks: [u8]) -> Text { picks.map(pick => scraps[pick % scraps.size]).join("") }

const note_lines: List<Str> = [
  "<!-- slips: past -->\n",
  "<!-- slips: first, present --> \n",
  "> <!-- slips: any tense, third -->\n",
  "\t<!--SLIPS:END-->\n",
  "<!-- slips: \"I am *lost, 'he says --> so,\n",
  ">> <!-- slips: _Zoë._’ ”\n",
]

// Each pick chooses a note, and a line to put it before.
pub fn with_notes(text: Str, picks: [(u8, u8)]) -> Text {
  var lines = text.split_inclusive('\n')
  for (note, line) in picks {
    if not lines.is_empty() {
      lines.insert(line % lines.size, note_lines[note % note_lines.size])
    }
  }

  lines.join("")
}
