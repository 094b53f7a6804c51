// Small questions about the characters of prose.
import unicode

// Accents that are written as characters of their own belong to their word.
pub fn is_word_char(c: Char) -> Bool {
  unicode.is_letter(c) or c.is_digit() or c is '\u{300}'..='\u{36f}'
}

pub fn is_dash(c: Char) -> Bool { c is '-' | '–' | '—' | '―' }
