// Finds the notes by which a writer marks a deliberate change, such as <!-- slips: present -->.
// A scene is read without its notes' lines, so each note keeps where it was taken from.
import unicode

pub data Note {
  at: Size,          // where the next line begins, in the scene's text without its notes
  line: Size,        // which of the scene's lines it is, from 0
  text: List<Char>,  // that whole line, with its ending
}

// Returns what follows "slips:", in lower case, if the line is a note.
fn body(line: Str) -> Text? {
  (margin, some(comment)) = line.cut('<') else return none
  if not comment.starts_with("!--") or not margin.char_list().all(c => c.is_space() or c == '>') {
    return none
  }

  lower = comment.trim_prefix("!--").lower_ascii()
  "{try unicode.trim(lower).strip_prefix("slips:")}"
}

pub fn is_note(line: Str) -> Bool { body(line) is not none }

pub fn without(lines: [Str]) -> List<Str> { lines.filter(line => not is_note(line)) }

// Whether the notes are in order, in a text of this size.
pub spec fn are_in_order(found: [Note], size: Int) -> Bool {
  every j in 0..found.size {
    found[j].at <= size and every i in 0..j { found[i].at <= found[j].at }
  }
}

// Returns the text with each note's line where it was taken from.
pub spec fn merged(text: [Char], found: [Note]) -> [Char] {
  last = found.last() else return text
  if last.at > text.size { return text }
  merged(text[..last.at], found[..found.size - 1]) + last.text + text[last.at..]
}

// Each line comes with its line ending.
pub fn find(lines: [Str]) -> List<Note> {
  spec text = without(lines).flat_map(line => line.char_list())
  claim are_in_order(result, text.size)
  claim merged(text, result) == lines.flat_map(line => line.char_list())

  var found = List<Note>(), at = 0
  for index, line in lines {
    if is_note(line) {
      found.push(Note { at, line: index, text: line.char_list() })
    } else {
      at += line.char_count()
    }
  }

  found
}

// `items` has one for each character of a scene without its notes. Returns one for each character
// of the scene as it was written.
pub fn put_back<T: Copy>(items: [T], found: [Note], item_for: fn(Char) -> T) -> List<T> {
  var whole = List<T>(), from = 0
  for note in found {
    whole.extend(items[from..note.at])
    whole += note.text.map(item_for)
    from = note.at
  }

  whole.extend(items[from..])
  whole
}
