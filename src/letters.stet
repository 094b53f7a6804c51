// Small questions about the characters of prose.
import unicode
import ./spans { Span }

// A title has a capital on every word but these.
pub const minor_words = word_set("a an the and or of in on at to for with from by")

// Accents that are written as characters of their own belong to their word.
pub fn is_word_char(c: Char) -> Bool {
  unicode.is_letter(c) or c.is_digit() or c is '\u{300}'..='\u{36f}'
}

pub fn is_dash(c: Char) -> Bool { c is '-' | '–' | '—' | '―' }

// Returns the letters and digits that the text begins with, if any.
pub fn first_word(text: [Char]) -> Text {
  Span { from: 0, to: text.find_where(c => not is_word_char(c)) else text.size }.text_in(text)
}

// Returns the letters and digits that the text ends with, if any.
pub fn last_word(text: [Char]) -> Text {
  from = if text.find_last_where(c => not is_word_char(c)) is some(gap) { gap + 1 } else { 0 }
  Span { from, to: text.size }.text_in(text)
}

pub fn is_capitalized(word: Str) -> Bool { word.first_chars(1).char_list().any(unicode.is_upper) }

// Makes a set from a list of words with spaces between them.
pub fn word_set(words: Str) -> Set<Text> { Set.of(words.words().map(word => "{word}")) }
