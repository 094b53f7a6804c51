// Recognizes speech tags: sentences such as "Tom added softly", which stand beside a speech and
// have a verb of speaking. A tag doesn't show that a first-person narrator has left, and the word
// before its verb may be a name.
//
// Tags are read from the narration, once the speech is known, so they have no bearing on marks. The
// narrower idea of an attribution, which does, is in attributions.stet.
import ./grammar
import ./letters { word_set }
import ./markup
import ./spans { Span }
import ./speech_verbs
import ./verbs { Verbs }
import ./voices { Passage, Voice }
import ./words { Word, blank }

// A noun follows these, as a verb may follow "both" or "another".
const articles = word_set("a an the my your his her its our their")

// Whether thoughts of these sizes, on each side of a speech, are just a pair of italic markers.
table are_markers(before: Int, after: Int) -> Bool {
  0 or 1 | 0 or 1 => true  // * or _, of which one may be inside the speech
  3      | 3 or 4 => true  // *** or <i>
  4      | 5      => true  // <em>
  _      | _      => false
}

fn thought_size(passage: Passage?) -> Int {
  if passage is some(it) and it.voice is :thought { it.span.to - it.span.from } else { 0 }
}

// Returns the speeches that aren't part of a thought, each with any italic markers that are around
// it, as in *"Go,"*. It goes by sizes, so that what's thought is never read.
fn taggable_speeches(assigned: [Voice]) -> List<Span> {
  all = voices.passages(assigned)
  var speeches = List<Span>()
  for index, passage in all {
    if passage.voice is not :speech { continue }

    (before, after) = (thought_size(all.get(index - 1)), thought_size(all.get(index + 1)))
    if are_markers(before, after) {
      speeches.push(Span { from: passage.span.from - before, to: passage.span.to + after })
    } else if before == 0 or after == 0 {
      speeches.push(passage.span)
    }
  }

  speeches
}

// Whether the text ends with a comma or a colon, apart from space, markup and a block quote's >.
fn ends_with_lead_in(text: [Char]) -> Bool {
  markup.strip(text).last_where(c => not c.is_space() and c != '>') is some(',' | ':')
}

// Marks the word on each side of each speech that can have a tag.
pub fn mark_speeches(edit all: [Word], text: [Char], assigned: [Voice]) {
  claim all.size == old all.size and every at, word in old all { all[at].span == word.span }

  speeches = taggable_speeches(assigned)
  for index, speech in speeches {
    next = all.partition_point(word => word.span.from < speech.from)
    if next > 0 and all[next - 1].span.to >= (speeches.get(index - 1)?.to else 0) {
      edit before = all[next - 1]
      before.leads_into_speech = ends_with_lead_in(text[before.span.to..speech.from])
    }

    if next < all.size and all[next].lead is :other_voice {
      edit after = all[next]
      after.follows_speech = not text[speech.to..after.span.from].has(blank)
    }
  }
}

// Whether the words begin with a name that's between a speech and its verb, as in: "Go," Dawn said.
pub fn begins_with_speaker(later: [Word]) -> Bool {
  if not later[0].follows_speech { return false }

  for word in later[1..] {
    if word.lead is not :space { break }
    if speech_verbs.makes_tag(word.key) { return true }
    if not word.is_capitalized and not grammar.is_adverb(word) and word.key != "and" { break }
  }

  false
}

// Some verbs of speaking are also nouns or names, as in "the offer" and "Mr Call".
fn is_speaking_verb(sentence: [Word], index: Size, known: Verbs) -> Bool {
  word = sentence[index]
  if not speech_verbs.makes_tag(word.key) { return false }

  follows_article = word.lead is :space
    and sentence.get(index - 1) is some(before)
    and (articles.has(before.key) or before.key.ends_with("'s"))
  known.forms(word.key).is_past or not (follows_article or word.recurs_capitalized)
}

// `is_inward_verb` says whether the word at an index goes inside somebody's head.
pub fn is_tag(sentence: [Word], known: Verbs, is_inward_verb: fn(Size) -> Bool) -> Bool {
  // The plainest tags, whose verb could make an attribution, may follow a thought too.
  if sentence[0].lead is :other_voice
      and sentence.first_items(3).any(word => speech_verbs.makes_attribution(word.key)) {
    return true
  }

  (sentence[0].follows_speech or sentence.any(word => word.leads_into_speech))
    and any index in 0..sentence.size { is_speaking_verb(sentence, index, known) }
    and not any index in 0..sentence.size { is_inward_verb(index) }
}
