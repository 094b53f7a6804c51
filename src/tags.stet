// Reads speech tags, such as "she said". A forgotten closing mark looks just like a speech that
// goes on in the next paragraph, and the tags are the only sign that it doesn't.
import ./letters { is_capitalized, word_set }

const replying_verbs = word_set("replied replies answered answers retorted retorts")

const speaking_verbs = word_set("""
  said says say asked asks ask whispered whispers shouted shouts muttered mutters murmured murmurs
  cried cries called calls snapped snaps yelled yells
  """)

// These make a tag too, but they have no say in how marks are read.
const further_verbs = word_set("""
  reply answer retort whisper shout mutter murmur cry call snap yell add adds added insist insists
  insisted explain explains explained continue continues continued agree agrees agreed admit admits
  admitted repeat repeats repeated suggest suggests suggested demand demands demanded offer offers
  offered remark remarks remarked
  """)

// "Mr Holmes" and "Holmes" are one person.
const titles =
  word_set("Mr Mrs Ms Miss Dr Sir Lady Lord Aunt Uncle Captain Det Insp Supt Maj Cpl Pvt")

pub type Speaker = narrator | he | she | named(Text)

// `to` is where the tag's two words end.
pub data Tag { speaker: Speaker, is_reply: Bool, to: Size }

pub fn is_verb(word: Str) -> Bool { speaking_verbs.has(word) or replying_verbs.has(word) }

pub fn is_any_verb(word: Str) -> Bool { is_verb(word) or further_verbs.has(word) }

fn speaker_of(word: Str) -> Speaker? {
  match word {
    "I" => :narrator
    "he" | "He" => :he
    "she" | "She" => :she
    _ if is_capitalized(word) and not titles.has(word) => :named(word)
    else => none
  }
}

// Returns the word that follows the space at `from`, and where it ends.
fn word_after_space(text: [Char], from: Size) -> (Text, Size)? {
  gap = try text[from..].find_where(c => not c.is_space())
  if gap == 0 { return none }

  word = letters.first_word(text[from + gap..])
  (word, from + gap + word.char_count())
}

// Reads a tag, in either order, after the space at `from`.
pub fn tag_at(text: [Char], from: Size) -> Tag? {
  (first, middle) = try word_after_space(text, from)
  (second, to) = try word_after_space(text, middle)
  for (subject, verb) in [(first[..], second[..]), (second[..], first[..])] {
    if is_verb(verb) {
      return Tag { speaker: try speaker_of(subject), is_reply: replying_verbs.has(verb), to }
    }
  }

  none
}

// Whether a sentence of this speech ends in a tag, as in: "Go home, she said.
pub fn swallows_a_tag(speech: [Char]) -> Bool {
  for at, c in speech {
    if c is ',' | '?' | '!' and tag_at(speech, at + 1) is some(tag) and speech.get(tag.to) == '.' {
      return true
    }
  }

  false
}

table are_different(a: Speaker, b: Speaker) -> Bool {
  :named(_)   | :he or :she => false
  :he or :she | :named(_)   => false
  _           | _           => a != b
}

// Whether the tags of two paragraphs show that the second has a new speaker.
pub fn changes_speaker(before: Tag?, after: Tag) -> Bool {
  after.is_reply or (before is some(earlier) and are_different(earlier.speaker, after.speaker))
}
