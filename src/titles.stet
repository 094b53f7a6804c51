// The words that come before a name, such as Mr. Two rules need them, and their lists differ.
//
// - A full stop that's only an abbreviation's ends no sentence. That's about spelling, so it covers
//   St. and vs., and has no use for Lady.
// - A title isn't the speaker in an attribution, since "said Mr Holmes" and "said Holmes" name one
//   person. That covers Lady, but not every abbreviation. Adding one changes which marks are
//   reported.
import ./letters { word_set }

const short_titles = "Mr Mrs Ms Dr Det Insp Supt Maj Cpl Pvt"
const whole_titles = "Miss Sir Lady Lord Aunt Uncle Captain"

// Some of these are titles too, but an attribution takes them for names. README.md lists that among
// its misreadings.
const other_abbreviations = "Prof Rev Capt Col Gen Lt Sgt St Mt Jr Sr vs"

const titles = word_set("{short_titles} {whole_titles}")
const abbreviations = word_set("{short_titles} {other_abbreviations}".lower_ascii())

// `word` is as it was written.
pub fn is_title(word: Str) -> Bool { titles.has(word) }

// `key` is in lower case.
pub fn is_abbreviation(key: Str) -> Bool { abbreviations.has(key) }

expect is_title("Mr") and is_abbreviation("mr")
expect is_title("Lady") and not is_abbreviation("lady")
expect is_abbreviation("st") and not is_title("St")
