// Reads a scene's narration as words and sentences. Speech and thought are blanked out first, so
// the rules for tense and person never see them.
import unicode
import ./letters { is_word_char, word_set }
import ./markup
import ./spans { Span }
import ./tags
import ./titles
import ./voices { Voice }
import ./words { Lead, Word, blank }

// These begin many sentences, and no names.
const openings = word_set("i he she it we they you the there then but and his her its our their my")

pub fn only(text: [Char], voices: [Voice]) -> List<Char> {
  require text.size == voices.size
  claim result.size == text.size
  claim every at in 0..text.size {
    result[at] == if voices[at] is :narration { text[at] } else { blank }
  }

  List.filled_by(text.size, at => if voices[at] is :narration { text[at] } else { blank })
}

// Whether an apostrophe or a hyphen at `at` has letters on both sides. Markdown may have a
// backslash before it.
fn joins_letters(text: [Char], at: Int) -> Bool {
  from = if text.get(at - 1) == '\\' { at - 1 } else { at }
  text.get(at) is some('\'' | '’' | '-')
    and (text.get(from - 1) is some(before) and is_word_char(before))
    and (text.get(at + 1) is some(after) and is_word_char(after))
}

// Whether there's a full stop between two initials at `at`, as in A.I.
fn joins_initials(text: [Char], at: Size) -> Bool {
  text.get(at) == '.'
    and (text.get(at - 1) is some(before) and unicode.is_letter(before))
    and (text.get(at + 1) is some(after) and unicode.is_letter(after))
    and not (text.get(at - 2) is some(earlier) and is_word_char(earlier))
    and not (text.get(at + 2) is some(later) and is_word_char(later))
}

fn is_in_word(text: [Char], at: Size) -> Bool {
  if text[at] == blank { return false }
  if text[at] == '\\' { return joins_letters(text, at + 1) }
  is_word_char(text[at]) or joins_letters(text, at) or joins_initials(text, at)
}

fn word_end(text: [Char], from: Size) -> Size {
  claim result == from or result <= text.size
  claim every at in from..result { text[at] != blank }

  var to = from
  while to < text.size and is_in_word(text, to) { to += 1 }
  to
}

fn lead_of(gap: [Char]) -> Lead {
  if gap.has(blank) {
    :other_voice
  } else if markup.strip(gap).all(c => c.is_space() or c is '\'' | '’') {
    :space
  } else {
    :pause
  }
}

// A full stop after such a word doesn't end a sentence, if a name may follow.
fn is_abbreviation(word: Word) -> Bool {
  is_initials = word.key.has('.') or (word.key.size == 1 and word.key != "i")
  titles.is_abbreviation(word.key) or (word.is_capitalized and is_initials)
}

// `gap` is what comes between the previous word and the next, which begins with `first`.
fn ends_sentence(previous: Word, gap: [Char], first: Char, key: Str) -> Bool {
  is_in_number = gap is ['.'] and first.is_digit() and previous.key.bytes.last()?.is_digit() == true
  has_stop = not is_in_number and gap.any(c => c is '.' | '!' | '?' | '…')
  if gap.has(blank) { return has_stop or unicode.is_upper(first) }

  is_cut_short = is_abbreviation(previous) and not gap.any(c => c is '!' | '?' | '…')
  has_stop and not unicode.is_lower(first) and (not is_cut_short or openings.has(key.cut('\'').0))
}

// `previous` is the word before it in its paragraph.
fn word_at(text: [Char], span: Span, paragraph: Span, previous: read Word?) -> Word {
  gap = text[previous?.span.to else paragraph.from..span.from]
  first = text[span.from]
  key = unicode.lower(span.text_in(text)).replace("’", "'").replace(`\`, "")
  Word {
    span,
    key,
    is_capitalized: unicode.is_upper(first),
    lead: lead_of(gap),
    begins_sentence: if previous is some(word) {
      ends_sentence(word, gap, first, key)
    } else {
      true
    },
  }
}

pub spec fn is_unblanked(text: [Char], span: Span) -> Bool {
  span.from < span.to <= text.size and every at in span.from..span.to { text[at] != blank }
}

// Returns "agnes" for "agnes's" or "agnes'd", but leaves "o'connor" whole.
fn stem(key: Str) -> Str {
  if key.cut_last('\'') is (before, some("s" | "d" | "ll" | "ve")) { before } else { key }
}

spec fn always_recurs_capitalized(all: [Word], key: Str) -> Bool {
  all.count(word => stem(word.key) == key) >= 2
    and every word in all { stem(word.key) != key or word.is_capitalized }
}

// Returns the stems that are used at least twice, and always with a capital.
fn capitalized_stems(all: [Word]) -> Set<Text> {
  claim every key: Text { result.has(key) == always_recurs_capitalized(all, key) }

  var uses = Map<Text, Int>()
  for at, word in all {
    invariant every key: Text {
      (uses.get(key) else 0) == all[..at].count(it => it.is_capitalized and stem(it.key) == key)
    }

    if word.is_capitalized { uses.increment(stem(word.key)) }
  }

  spec counted = uses
  for at, word in all {
    invariant every key: Text {
      uses.get(key)
        == if all[..at].all(it => stem(it.key) != key or it.is_capitalized) {
          counted.get(key)
        } else {
          none
        }
    }

    if not word.is_capitalized { uses.swap_remove(stem(word.key)) }
  }

  uses.retain((_, count) => count >= 2)
  Set.of(uses.keys())
}

// Marks the words that may be names, and spells out a possessive such as James' in its key.
fn mark_names(edit all: [Word], text: [Char]) {
  claim all.size == old all.size
  claim every at, word in old all {
    all[at].recurs_capitalized == always_recurs_capitalized(old all, stem(word.key))
  }

  recurring = capitalized_stems(all)
  var inner = Set<Text>()
  for at, word in all {
    if word.is_capitalized and (not word.begins_sentence or tags.begins_with_speaker(all[at..])) {
      inner.add(stem(word.key))
    }
  }

  for edit word in all {
    word.recurs_capitalized = recurring.has(stem(word.key))
    word.is_proper = word.recurs_capitalized and inner.has(stem(word.key))
    is_bare_possessive = word.key.ends_with("s")
      and markup.trim_start(text[word.span.to..]).first() is some('\'' | '’')
    if word.recurs_capitalized and is_bare_possessive { word.key.add("'s") }
  }
}

// `text` has been through `only`.
pub fn words(text: [Char], paragraphs: [Span], voices: [Voice]) -> List<Word> {
  claim every word in result { is_unblanked(text, word.span) }

  var found = List<Word>()
  for paragraph in paragraphs {
    var at = paragraph.from
    earlier_count = found.size
    while at < paragraph.to {
      to = word_end(text, at)
      if to == at {
        at += markup.tag_starting(text[at..])?.text.size else 1
      } else {
        word = word_at(text, Span { from: at, to }, paragraph, found[earlier_count..].last())
        found.push(word)
        at = to
      }
    }
  }

  tags.mark_speeches(edit found, text, voices)
  mark_names(edit found, text)
  found
}

// Returns which of the words each sentence covers.
pub fn sentences(all: [Word]) -> List<Span> { spans.cut(all.map(word => word.begins_sentence)) }
