// What a comment is, in the terms that the claims use.
part of comments

spec fn opens_at(text: [Char], at: Int) -> Bool {
  text.get(at) == '<'
    and text.get(at + 1) == '!'
    and text.get(at + 2) == '-'
    and text.get(at + 3) == '-'
}

spec fn closes_at(text: [Char], at: Int) -> Bool {
  text.get(at) == '-' and text.get(at + 1) == '-' and text.get(at + 2) == '>'
}

// Whether there's a <!-- at `at`, and a --> anywhere after it.
pub spec fn could_begin(text: [Char], at: Int) -> Bool {
  opens_at(text, at) and any end in at + 4..text.size { closes_at(text, end) }
}

// Whether the span runs from a <!-- to the next -->.
spec fn is_comment(text: [Char], span: Span) -> Bool {
  span.from + 7 <= span.to <= text.size
    and opens_at(text, span.from)
    and closes_at(text, span.to - 3)
    and every at in span.from + 4..span.to - 3 { not closes_at(text, at) }
}

// Whether `left` is the text without what was taken, and each of those says where it was.
pub spec fn is_parted(text: [Char], left: [Char], taken: [Comment]) -> Bool {
  omissions.are_in_order(taken, left.size)
    and omissions.merged(left, taken, c => c) == text
    and are_placed(taken)
}

// Whether each comment began as much further on as the earlier ones are long.
pub spec fn are_placed(taken: [Comment]) -> Bool {
  every i in 0..taken.size {
    taken[i].from - taken[i].at == if i == 0 { 0 } else { taken[i - 1].end() - taken[i - 1].at }
  }
}

spec fn Comment.end(self) -> Int { @from + @text.size }
