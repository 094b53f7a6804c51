import unicode

// Returns the text that's left, and each comment.
fn parted(text: Str) -> (Text, List<Text>) {
  (left, taken) = take_out(text.char_list())
  (whole(left), taken.map(comment => whole(comment.text)))
}

fn whole(text: [Char]) -> Text { Span { from: 0, to: text.size }.text_in(text) }

test "a comment ends at the next -->, on any line" {
  expect parted("a<!-- b <!-- c --> d -->") == ("a d -->", ["<!-- b <!-- c -->"])
  expect parted("a<!--\n\nb\n--->c<!---->d") == ("acd", ["<!--\n\nb\n--->", "<!---->"])
}

test "a comment's ends don't share their dashes" {
  expect parted("a<!--> b <!---> c") == ("a c", ["<!--> b <!--->"])
  expect parted("a<!---> b").1.is_empty()
}

test "an opening that isn't closed is ordinary text, and so is one that a comment split" {
  expect parted("--> a<!-- b --> <!-- c -- > <!--") == ("--> a <!-- c -- > <!--", ["<!-- b -->"])
  expect parted("<!<!-- a -->-- b -->") == ("<!-- b -->", ["<!-- a -->"])
}

test "a line goes with its comments if the rest is only space and markers" {
  line =
    each("", " \t", "> > ", "  >") + each("<!-- a -->", "<!--\n\na --> > <!---->") + each("", " ")
  ending = each("\n", "\r\n")
  expect parted("{line}{ending}\nb\n{line}{ending}{line}")
    == ("\nb\n", [line + ending, line + ending, line])
}

test "a line stays if it has anything else, on any side of its comments" {
  expect parted("a <!--\n-->\n<!--\n--> b\n<!---->c<!---->\n").0 == "a \n b\nc\n"
}

test "positions move past the comments before them" {
  (_, taken) = take_out("a<!--é--><!---->bc".char_list())
  expect [0, 1, 2].map(at => position_with(taken, at)) == [0, 16, 17]
  expect [0, 1, 5, 9, 16, 17, 18].map(at => position_without(taken, at)) == [0, 1, 1, 1, 1, 2, 3]
}

const scraps: List<Str> = [
  "<!--",
  "-->",
  "<!-- a -->",
  "<!",
  "-",
  ">",
  "> ",
  " ",
  "\u{a0}",
  "\n",
  "\n",
  "\r\n",
  "é",
]

// Reads a character at a time, and returns whether each is left out.
fn model_left_out(text: Str) -> List<Bool> {
  var left_out = List<Bool>(), rest = text, line_start = 0, line = ""
  while not rest.is_empty() {
    if rest.strip_prefix("<!--") is some(inside)
        and inside.cut_text("-->") is (wording, some(after)) {
      left_out += List.filled(wording.char_count() + 7, true)
      rest = after
    } else {
      next = rest.first_chars(1)
      left_out.push(false)
      line.add(next)
      rest = rest[next.size..]
    }

    if line.ends_with("\n") or rest.is_empty() {
      if left_out[line_start..].has(true) and unicode.trim(line.replace(">", "")).is_empty() {
        left_out[line_start..].fill(true)
      }

      line_start = left_out.size
      line.clear()
    }
  }

  left_out
}

test "what's taken out matches a plain model, and positions follow it" (picks: List<u8>) {
  written = picks.map(pick => scraps[pick % scraps.size]).join("")
  (text, left_out) = (written.char_list(), model_left_out(written))
  kept = List.filled_by(text.size, at => at).filter(at => not left_out[at])
  (left, taken) = take_out(text)
  expect left == kept.map(at => text[at])
  expect omissions.put_back(left, taken, c => c) == text
  for at, was_at in kept { expect position_with(taken, at) == was_at }
  for at in 0..=text.size {
    expect position_without(taken, at) == kept.count(it => it < at)
  }
}
