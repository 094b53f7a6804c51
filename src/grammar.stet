// The closed classes of English words, which show where a subject ends and its verb begins.
import ./letters { word_set }
import ./words { Word }

pub const determiners = word_set("""
  a an the my your his her its our their this these those some any no each every another both either
  neither many few several more most such two three four five six seven eight nine ten
  """)

pub const prepositions = word_set("""
  about above across after against along among around at before behind below beneath beside besides
  between beyond by down during for from in inside into like near of off on onto out outside over past
  through to toward towards under until up upon with within without
  """)

pub const conjunctions = word_set("""
  and but or nor so yet then as when while because if though although unless since where that which
  whether than once how why
  """)

pub const subject_pronouns = word_set("i he she we they")

pub const other_pronouns =
  word_set("it you me him us them myself himself herself itself themselves")

pub const modals = word_set("""
  can could will would shall should may might must cannot can't couldn't won't wouldn't shouldn't
  """)

pub const auxiliaries = word_set("""
  am is are was were be been being has have had having do does did isn't aren't wasn't weren't hasn't
  haven't hadn't don't doesn't didn't
  """)

// What follows one of these is a noun, as in "heavy steps".
const adjectives = word_set("""
  old new young long short small little big large great tiny huge dark bright pale cold warm hot heavy
  soft hard deep high low quick slow sharp thin thick wide narrow loud quiet faint strange good bad wet
  dry black white red blue green grey gray brown first last next other own same
  """)

const adverbs = word_set("""
  never always still just also then often already almost even soon now all too once sometimes not ever
  somehow perhaps
  """)

const not_adverbs =
  word_set("family belly fly butterfly ally bully jelly lily assembly reply supply")

pub fn is_adverb(word: Word) -> Bool {
  adverbs.has(word.key)
    or (word.key.ends_with("ly") and not word.is_capitalized and not not_adverbs.has(word.key))
}

pub fn is_function_word(key: Str) -> Bool {
  determiners.has(key)
    or prepositions.has(key)
    or conjunctions.has(key)
    or subject_pronouns.has(key)
    or other_pronouns.has(key)
    or modals.has(key)
    or auxiliaries.has(key)
    or adverbs.has(key)
}

fn is_modal_name(word: Word) -> Bool { word.is_capitalized and word.key is "will" | "may" }

pub fn is_modal(word: Word) -> Bool { modals.has(word.key) and not is_modal_name(word) }

// Whether the word could be the last of a subject, as "Mara" and "door" can but "Mara's" can't.
pub fn may_be_noun(word: Word) -> Bool {
  if is_modal_name(word) { return true }

  is_adjective = adjectives.has(word.key) and not word.is_proper
  not (is_function_word(word.key) or is_adverb(word) or is_adjective)
    and not word.key.ends_with("'s")
    and not word.key[0].is_digit()
}

pub fn looks_plural(key: Str) -> Bool {
  key.ends_with("s") and not ["ss", "us", "is", "'s"].any(end => key.ends_with(end))
}

// A name such as "James" is one person, but "the Smiths" are several.
pub fn is_plural(sentence: [Word], index: Size) -> Bool {
  word = sentence[index]
  if not looks_plural(word.key) { return false }
  if not word.recurs_capitalized { return true }
  word_before(sentence, index) is some(at) and sentence[at].key == "the"
}

// Returns "she" for "she'd".
pub fn without_contraction(key: Str) -> Str { key.cut('\'').0 }

// Returns the word that sentence[index] follows, apart from adverbs, if no punctuation intervenes.
pub fn word_before(sentence: [Word], index: Size) -> Int? {
  var at = index
  while at > 0 and sentence[at].lead is :space {
    at -= 1
    if not is_adverb(sentence[at]) { return at }
  }

  none
}

// Returns the word directly after sentence[index], if no punctuation intervenes.
pub fn word_after(sentence: [Word], index: Size) -> read Word? {
  next = try sentence.get(index + 1)
  if next.lead is :space { next } else { none }
}

pub fn begins_clause(sentence: [Word], index: Size) -> Bool {
  before = word_before(sentence, index) else return true
  conjunctions.has(sentence[before].key)
}
