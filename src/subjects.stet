// Finds the words that show whom a sentence is about: the narrator, or somebody else.
import ./grammar
import ./letters { word_set }
import ./tags
import ./tense
import ./verbs { Verbs }
import ./words { Word }

pub type Subject =
  | narrator    // The sentence has I, we, my or the like.
  | inner_life  // "She wondered", which a first-person narrator couldn't know.
  | speech_tag  // "She said", which fills any conversation that the narrator only listens to.
  | somebody    // Anything else about he, she, you or a name.
  | nobody

// `clues` are indexes of the sentence's words.
pub data Sighting { subject: Subject, clues: List<Int> }

const narrator_words = word_set("i me my mine myself we us our ours ourselves")

// An I after one of these is a numeral.
const numbered = word_set("war act book part chapter volume class phase king queen pope")

const inward_verbs = word_set("""
  thinks thought wonders wondered feels felt realizes realized realises realised remembers remembered
  recalls recalled wishes wished hopes hoped imagines imagined suspects suspected dreads dreaded
  """)

// These often begin a sentence and take a verb, as a name does.
const not_names = word_set("""
  there here what who nothing something everything anything nobody somebody someone everyone none one
  night morning evening dusk darkness silence time smoke fog sunlight blood fear pain
  """)

// So do these, but people have them as names too.
const seldom_names = word_set("dawn day")

fn shows_narrator(sentence: [Word], index: Size) -> Bool {
  word = sentence[index]
  if not narrator_words.has(grammar.without_contraction(word.key)) { return false }

  is_numeral = word.key == "i"
    and index > 1
    and word.lead is :space
    and sentence[index - 1].is_capitalized
    and numbered.has(sentence[index - 1].key)

  match word.key {
    "i" => word.is_capitalized and not is_numeral
    "us" => not word.is_capitalized
    "mine" => not sentence[..index].last_items(2).any(before => before.key is "a" | "the")
    else => true
  }
}

fn is_other_pronoun(sentence: [Word], index: Size) -> Bool {
  key = grammar.without_contraction(sentence[index].key)
  key is "he" | "she" or (key == "you" and index == 0)
}

// Every sentence begins with a capital, so there "Rain" and "Doors" have to be ruled out. Only the
// rest of the scene can tell "Mark" and "James" from them.
fn is_name(sentence: [Word], index: Size, known: Verbs) -> Bool {
  word = sentence[index]
  word.is_capitalized
    and grammar.may_be_noun(word)
    and not not_names.has(word.key)
    and (word.is_proper or not seldom_names.has(word.key))
    and (index > 0
      or word.recurs_capitalized
      or not (known.forms(word.key).is_base or grammar.looks_plural(word.key)))
}

// Returns the first he, she, you or name that's the subject of a verb.
fn other_subject(sentence: [Word], verb_clues: [tense.Clue], known: Verbs) -> Int? {
  for clue in verb_clues {
    subject = grammar.word_before(sentence, clue.index) else clue.index + 1
    if subject < sentence.size
        and (is_other_pronoun(sentence, subject) or is_name(sentence, subject, known)) {
      return subject
    }
  }

  sentence.find_where(word => grammar.without_contraction(word.key) is "he" | "she")
}

// Recognizes a thought that isn't in italics, as in: I should go, she thought.
fn ends_with_thought_tag(sentence: [Word]) -> Bool {
  sentence.last_items(2) is [thinker, verb]
    and thinker.lead is :pause
    and not narrator_words.has(thinker.key)
    and verb.key is "thought" | "thinks" | "wondered" | "wonders"
}

// Whether the word goes inside a head in any clause, as in: Tom spoke, and wondered why.
fn is_inward_verb(sentence: [Word], index: Size, known: Verbs) -> Bool {
  inward_verbs.has(sentence[index].key)
    and grammar.word_before(sentence, index) is some(at)
    and (sentence[at].key is "and" | "but"
      or is_other_pronoun(sentence, at)
      or is_name(sentence, at, known))
}

pub fn sighting(sentence: [Word], verb_clues: [tense.Clue], known: Verbs) -> Sighting {
  var own = List<Int>()
  for index in 0..sentence.size {
    if shows_narrator(sentence, index) { own.push(index) }
  }

  if not own.is_empty() and not ends_with_thought_tag(sentence) {
    return Sighting { subject: :narrator, clues: own }
  }

  other = other_subject(sentence, verb_clues, known)
    else return Sighting { subject: :nobody, clues: [] }
  verb = verb_clues.first_where(clue => clue.index > other)?.index
  if verb is some(at)
      and grammar.word_before(sentence, at) == other
      and inward_verbs.has(sentence[at].key) {
    return Sighting { subject: :inner_life, clues: [other, at] }
  }

  is_tag = tags.is_tag(sentence, known, index => is_inward_verb(sentence, index, known))
  Sighting { subject: if is_tag { :speech_tag } else { :somebody }, clues: [other] }
}
