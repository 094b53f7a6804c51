// Finds the verbs that show a sentence's tense. A list of forms isn't enough, since "walks" may be
// a noun and "painted" an adjective, so a form only counts where it follows its subject.
import ./grammar
import ./letters { word_set }
import ./verbs { Forms, Verbs }
import ./words { Word }

pub type Tense = past | present

pub fn Tense.other(self) -> Tense {
  claim result != self

  if self is :past { :present } else { :past }
}

// A verb, by its index in its sentence.
pub data Clue { index: Size, tense: Tense }

// "Could", "would" and "she'd" are in neither list, since stories in both tenses use them.
const always_past = word_set("was were had did wasn't weren't hadn't didn't")

const always_present = word_set("""
  am is are has does isn't aren't hasn't haven't doesn't don't ain't can't cannot won't i'm you're we're
  they're i've you've we've they've he's she's it's that's there's here's i'll he'll she'll we'll they'll
  """)

const forms_of_have =
  word_set("has have had having hasn't haven't i've you've we've they've he's she's it's")

const linking_verbs =
  word_set("seems looks feels sounds gets grows turns stays remains sits stands lies")

fn auxiliary_tense(sentence: [Word], index: Size) -> Tense? {
  key = sentence[index].key
  if not always_past.has(key) and not always_present.has(key) { return none }

  before = if grammar.word_before(sentence, index) is some(at) { sentence[at].key[..] } else { "" }
  is_misleading = match key {
    "had" => forms_of_have.has(before)
    "were" | "weren't" => before is "i" | "he" | "she" | "it"  // as if she were
    "am" => before.get(0) is some('0'..='9')
    else => false
  }

  if is_misleading { none } else if always_past.has(key) { :past } else { :present }
}

// "It" and "you" can be objects, and a pronoun after an auxiliary is in a question.
fn is_subject_pronoun(sentence: [Word], index: Size) -> Bool {
  key = sentence[index].key
  if key is "it" | "you" { return grammar.begins_clause(sentence, index) }
  if not grammar.subject_pronouns.has(key) { return false }

  at = grammar.word_before(sentence, index) else return true
  before = sentence[at]

  // "Will she go?" is a question, but "I told Will she went" isn't.
  is_modal = if grammar.begins_clause(sentence, at) {
    grammar.modals.has(before.key)
  } else {
    grammar.is_modal(before)
  }

  not grammar.auxiliaries.has(before.key) and not is_modal
}

fn looks_past(key: Str) -> Bool {
  key.size > 4 and key.ends_with("ed") and not key.ends_with("eed")
}

// Little but a verb can follow a pronoun, so here an unlisted word is judged by its ending.
fn tense_after_pronoun(pronoun: Str, key: Str, known: Verbs) -> Tense? {
  forms = known.forms(key)
  if key is "can" | "will" { return :present }

  if pronoun is "he" | "she" | "it" {
    if forms.is_s_form or (grammar.looks_plural(key) and not grammar.is_function_word(key)) {
      return :present
    }
  } else if forms.is_base or key is "have" | "do" {
    return if forms.is_past { none } else { :present }  // "I put" could be either.
  }

  if forms.is_past or (looks_past(key) and not forms.is_base) { :past } else { none }
}

// Reads the verb of a tag such as: "Go," says Mara.
fn inverted_tense(sentence: [Word], index: Size, known: Verbs) -> Tense? {
  word = sentence[index]
  if index > 0 or word.lead is not :other_voice or word.is_capitalized { return none }

  forms = known.forms(word.key)
  if forms.is_s_form { :present } else if forms.is_past { :past } else { none }
}

fn sure_tense(sentence: [Word], index: Size, known: Verbs) -> Tense? {
  if auxiliary_tense(sentence, index) is some(tense) { return tense }
  if grammar.is_adverb(sentence[index]) { return none }

  subject = grammar.word_before(sentence, index) else return inverted_tense(sentence, index, known)
  if sentence[index].is_capitalized or not is_subject_pronoun(sentence, subject) { return none }
  tense_after_pronoun(sentence[subject].key, sentence[index].key, known)
}

fn could_be_verb(word: Word, known: Verbs) -> Bool {
  forms = known.forms(word.key)
  not word.is_capitalized
    and (forms.is_past
      or forms.is_s_form
      or grammar.auxiliaries.has(word.key)
      or grammar.is_modal(word))
}

// Whether what follows shows that sentence[index] is still part of the subject, as "lights" is in
// "The kitchen lights flickered", and "painted" is in "The oak painted door opens".
fn is_inside_subject(sentence: [Word], index: Size, known: Verbs) -> Bool {
  next = grammar.word_after(sentence, index) else return false
  forms = known.forms(sentence[index].key)
  if not forms.is_past {
    // "Mara seems tired" and "Mara turns left" have participles after their verbs.
    is_complement = known.forms(next.key).is_participle and linking_verbs.has(sentence[index].key)
    return next.key == "of" or (could_be_verb(next, known) and not is_complement)
  }

  forms.is_participle
    and grammar.may_be_noun(next)
    and not next.is_capitalized
    and grammar.word_after(sentence, index + 1) is some(later)
    and could_be_verb(later, known)
}

// A noun after a preposition, as in "on the stone steps", is seldom the subject of what follows.
fn tense_after_noun(
  sentence: [Word],
  index: Size,
  follows_preposition: Bool,
  known: Verbs,
) -> Tense? {
  word = sentence[index]
  if grammar.is_adverb(word) { return none }

  noun_index = try grammar.word_before(sentence, index)
  noun = sentence[noun_index]
  if word.is_capitalized or not grammar.may_be_noun(noun) or grammar.prepositions.has(word.key) {
    return none
  }

  if is_inside_subject(sentence, index, known) { return none }

  forms = known.forms(word.key)
  is_plural = grammar.is_plural(sentence, noun_index)
  if forms.is_past and forms.is_base {
    // "Mara put" and "the book lay" are past, but "a paper cut" isn't.
    return if not is_plural and (noun.is_capitalized or not forms.is_participle) {
      :past
    } else {
      none
    }
  }

  next = grammar.word_after(sentence, index)
  if forms.is_past { return :past }
  if forms == Forms {} and looks_past(word.key) {
    return if next is some(other) and grammar.may_be_noun(other) { none } else { :past }
  }

  agrees = if forms.is_s_form {
    not is_plural or noun.is_capitalized
  } else {
    is_plural and (forms.is_base or word.key is "have" | "do")
  }

  has_object = next is some(other) and grammar.determiners.has(other.key)
  if agrees and (has_object or not follows_preposition) { :present } else { none }
}

// Looks for the main verb after a noun, among the words before `limit`. Only the first candidate is
// trusted, since later ones are likelier to be objects and participles.
fn clue_after_noun(sentence: [Word], limit: Size, known: Verbs) -> Clue? {
  var follows_preposition = false
  for index, word in sentence[..limit] {
    bare = grammar.without_contraction(word.key)
    if grammar.is_modal(word) or grammar.subject_pronouns.has(bare) or word.key.ends_with("'d") {
      return none
    }

    if tense_after_noun(sentence, index, follows_preposition, known) is some(tense) {
      return Clue { index, tense }
    }

    if grammar.prepositions.has(word.key) {
      follows_preposition = true
    } else if word.lead is not :space {
      follows_preposition = false
    } else if grammar.determiners.has(word.key) {
      follows_preposition = index > 0 and grammar.prepositions.has(sentence[index - 1].key)
    }
  }

  none
}

// A past form before a comma may be only a participle, as in "Arms crossed, Mara waits". So a name
// after the comma has its verb read too.
fn clue_after_phrase(sentence: [Word], first: Clue, limit: Size, known: Verbs) -> Clue? {
  from = first.index + 1
  name = try sentence.get(from)
  if first.tense is :present or name.lead is not :pause or not name.is_capitalized { return none }

  index = from + try sentence[from..limit].find_where(
    word => not word.is_capitalized and not grammar.is_adverb(word)
  )
  Clue { index, tense: try tense_after_noun(sentence, index, false, known) }
}

// Returns the verbs that show the sentence's tense, in order.
pub fn clues(sentence: [Word], known: Verbs) -> List<Clue> {
  var found = List<Clue>()
  for index in 0..sentence.size {
    if sure_tense(sentence, index, known) is some(tense) { found.push(Clue { index, tense }) }
  }

  limit = found.first()?.index else sentence.size
  first = clue_after_noun(sentence, limit, known) else return found
  if clue_after_phrase(sentence, first, limit, known) is some(clue) { found.insert(0, clue) }
  found.insert(0, first)
  found
}

// A sentence with verbs in both tenses, such as "I remember how he smiled", is in neither.
pub fn of_sentence(found: [Clue]) -> Tense? {
  claim every tense: Tense {
    (result == tense) == (not found.is_empty() and every clue in found { clue.tense == tense })
  }

  first = try found.first()
  if found.all(clue => clue.tense == first.tense) { first.tense } else { none }
}
