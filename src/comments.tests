// Returns the text that's left, and each comment.
fn parted(text: Str) -> (Text, List<Text>) {
  (left, taken) = take_out(text.char_list())
  (whole(left), taken.map(comment => whole(comment.text)))
}

fn whole(text: [Char]) -> Text { Span { from: 0, to: text.size }.text_in(text) }

test "a comment ends at the next -->, on any line" {
  expect parted("a<!-- b <!-- c --> d -->") == ("a d -->", ["<!-- b <!-- c -->"])
  expect parted("a<!--\n\nb\n--->c<!---->d") == ("acd", ["<!--\n\nb\n--->", "<!---->"])
}

test "a comment's ends don't share their dashes" {
  expect parted("a<!--> b <!---> c") == ("a c", ["<!--> b <!--->"])
  expect parted("a<!---> b").1.is_empty()
}

test "an opening that isn't closed is ordinary text, and so is one that a comment split" {
  expect parted("--> a<!-- b --> <!-- c -- > <!--") == ("--> a <!-- c -- > <!--", ["<!-- b -->"])
  expect parted("<!<!-- a -->-- b -->") == ("<!-- b -->", ["<!-- a -->"])
}

test "positions move past the comments before them" {
  (_, taken) = take_out("a<!--é--><!---->bc".char_list())
  expect [0, 1, 2].map(at => position_with(taken, at)) == [0, 16, 17]
  expect [0, 1, 5, 9, 16, 17, 18].map(at => position_without(taken, at)) == [0, 1, 1, 1, 1, 2, 3]
}

test "a line goes with its comments if the rest is only space and markers" {
  line =
    each("", " \t", "> > ", "  >") + each("<!-- a -->", "<!--\n\na --> > <!---->") + each("", " ")
  ending = each("\n", "\r\n")
  expect parted("{line}{ending}\nb\n{line}{ending}{line}")
    == ("\nb\n", [line + ending, line + ending, line])
}

test "a line stays if it has anything else, on any side of its comments" {
  expect parted("a <!--\n-->\n<!--\n--> b\n<!---->c<!---->\n").0 == "a \n b\nc\n"
}
