// What is known of each word of narration. narration.stet finds them.
import ./spans { Span }

// Stands in for each character of speech or thought.
pub const blank: Char = '\u{fffc}'

// What separates a word from the one before it.
pub type Lead = space | pause | other_voice

pub data Word {
  span: Span,
  key: Text,  // in lower case, with a straight apostrophe
  is_capitalized: Bool,
  recurs_capitalized: Bool = false,  // The narration has it twice or more, always with a capital.
  is_proper: Bool = false,  // It recurs with a capital, and at least once inside a sentence.
  lead: Lead,
  begins_sentence: Bool,
  follows_speech: Bool = false,     // It comes straight after one, in the same paragraph.
  leads_into_speech: Bool = false,  // A comma or a colon comes next, and then a speech.
}
