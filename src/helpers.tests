// What the tests of several modules share: ways to check a text, and to draw an awkward one.
import ./check
import ./drift { Settings }
import ./narration
import ./person { Person }
import ./tense { Tense }
import ./verbs
import ./words { Word }

const built_in_verbs = verbs.built_in()

pub fn usual_settings() -> Settings { Settings { verbs: built_in_verbs, sustained: 3 } }

// Under these, one sentence is enough for a slip.
pub fn strict_settings() -> Settings { Settings { ..usual_settings(), sustained: 1 } }

pub fn checked_chapter(text: Str, settings: Settings = usual_settings()) -> List<check.Placed> {
  check.chapter(text.split_inclusive('\n'), settings)
}

// Reads the whole text as one scene, whatever breaks it has.
pub fn checked_scene(text: Str, settings: Settings = usual_settings()) -> check.Scene {
  check.scene(text.split_inclusive('\n'), settings)
}

pub fn told(scene: Str, settings: Settings = usual_settings()) -> drift.Telling {
  checked_scene(scene, settings).telling
}

// Returns the words of a scene's narration, which leaves out its speech and its thoughts.
pub fn narrated(scene: Str) -> List<Word> {
  found = checked_scene(scene)
  narration.words(narration.only(found.text, found.voices), found.paragraphs, found.voices)
}

// How a scene is told, with the words that its slips cite in place of their positions.
pub data Verdict { tense: Tense?, person: Person?, slips: List<Text> }

// It's judged under the strict settings.
pub fn verdict(scene: Str) -> Verdict {
  found = checked_scene(scene, strict_settings())
  slips = found.telling.slips.map(slip => {
    "{slip.departure} {slip.sentence_count} {slip.clues.map(clue => clue.text_in(found.text))}"
  })

  Verdict { tense: found.telling.tense, person: found.telling.person, slips }
}

pub fn Verdict.replace(self, cited: Str, replacement: Str) -> Verdict {
  Verdict { ..self, slips: @slips.map(slip => slip.replace(cited, replacement)) }
}

const scraps: List<Text> = "\"|“|”|'|‘|’|*|_|<i>|</i>|\n|\n\n|\n***\n| | |.|,|—|é|6|em|s|I am |she said|Al |went |\\|<b>|-".split(
  '|'
).map(scrap => "{scrap}")

pub fn jumble(picks: [u8]) -> Text { picks.map(pick => scraps[pick % scraps.size]).join("") }

const note_lines: List<Str> = [
  "<!-- slips: past -->\n",
  "<!-- slips: first, present --> \n",
  "> <!-- slips: any tense, third -->\n",
  "\t<!--SLIPS:END-->\n",
  "<!-- slips: \"I am *lost, 'he says --> so,\n",
  ">> <!-- slips: _Zoë._’ ”\n",
]

// Each pick chooses a note, and a line to put it before.
pub fn with_notes(text: Str, picks: [(u8, u8)]) -> Text {
  var lines = text.split_inclusive('\n')
  for (note, line) in picks {
    if not lines.is_empty() {
      lines.insert(line % lines.size, note_lines[note % note_lines.size])
    }
  }

  lines.join("")
}

// The verbs of speaking that README.md lists, each in its three forms. This list is the tests' own,
// so that a slip in the program's can't hide.
const speaking_verbs: List<Text> = """
  say/says/said ask/asks/asked reply/replies/replied answer/answers/answered retort/retorts/retorted
  whisper/whispers/whispered shout/shouts/shouted mutter/mutters/muttered murmur/murmurs/murmured
  cry/cries/cried call/calls/called snap/snaps/snapped yell/yells/yelled add/adds/added
  insist/insists/insisted explain/explains/explained continue/continues/continued agree/agrees/agreed
  admit/admits/admitted repeat/repeats/repeated suggest/suggests/suggested demand/demands/demanded
  offer/offers/offered remark/remarks/remarked
  """.words()
  .map(forms => "{forms}")

// Returns a subject and a verb of speaking that agrees with it.
pub fn speaking(speaker: Str, verb: u8, form: u8) -> Text {
  word = speaking_verbs[verb % speaking_verbs.size].split('/').list()[form % 3]
  if form % 3 == 0 { "you {word}" } else { "{speaker} {word}" }
}
