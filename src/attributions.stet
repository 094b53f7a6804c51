// Reads attributions, such as "she said": a speaker and a verb, in either order, straight after a
// speech. A forgotten closing mark looks just like a speech that goes on in the next paragraph, and
// they're the only sign that it doesn't.
//
// They're read from the raw text, before any speech is known, and bear only on how marks are read.
// The wider idea of a tag, which bears on a scene's person, is in tags.stet.
import ./letters { is_capitalized }
import ./speech_verbs
import ./titles

pub type Speaker = narrator | he | she | named(Text)

// `to` is where its two words end.
pub data Attribution { speaker: Speaker, is_reply: Bool, to: Size }

fn speaker_of(word: Str) -> Speaker? {
  match word {
    "I" => :narrator
    "he" | "He" => :he
    "she" | "She" => :she
    _ if is_capitalized(word) and not titles.is_title(word) => :named(word)
    else => none
  }
}

// Returns the word that follows the space at `from`, and where it ends.
fn word_after_space(text: [Char], from: Size) -> (Text, Size)? {
  gap = try text[from..].find_where(c => not c.is_space())
  if gap == 0 { return none }

  word = letters.first_word(text[from + gap..])
  (word, from + gap + word.char_count())
}

// Reads an attribution after the space at `from`.
pub fn after(text: [Char], from: Size) -> Attribution? {
  (first, middle) = try word_after_space(text, from)
  (second, to) = try word_after_space(text, middle)
  for (subject, verb) in [(first[..], second[..]), (second[..], first[..])] {
    if speech_verbs.makes_attribution(verb) {
      return Attribution {
        speaker: try speaker_of(subject),
        is_reply: speech_verbs.is_reply(verb),
        to,
      }
    }
  }

  none
}

// Whether a sentence of this speech ends in an attribution, as in: "Go home, she said.
pub fn is_swallowed_by(speech: [Char]) -> Bool {
  for at, c in speech {
    if c is ',' | '?' | '!' and after(speech, at + 1) is some(it) and speech.get(it.to) == '.' {
      return true
    }
  }

  false
}

table are_different(a: Speaker, b: Speaker) -> Bool {
  :named(_)   | :he or :she => false
  :he or :she | :named(_)   => false
  _           | _           => a != b
}

// Whether the attributions of two paragraphs show that the second has a new speaker.
pub fn changes_speaker(first: Attribution?, second: Attribution) -> Bool {
  second.is_reply or (first is some(earlier) and are_different(earlier.speaker, second.speaker))
}
