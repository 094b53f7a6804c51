// What holds of the quotations partway through a scene's marks.
part of quotes

spec fn are_real(found: [Mark], text: [Char]) -> Bool {
  marks.are_in_order(found) and every mark in found {
    mark.paragraph.from <= mark.at < mark.paragraph.to <= text.size
  }
}

// Whether the quotations are right for the marks before found[next], and stop short of that one.
spec fn Quotations.accounts_for(self, text: [Char], found: [Mark], next: Int) -> Bool {
  end = found.get(next)?.at else text.size
  spans.are_in_order(@speech)
    and (every span in @speech { span.from < span.to <= end })
    and (every index in 0..next { is_heard(@speech, found, index) })
    and @hide_no_break(found)
    and @point_to(found)
}

spec fn Quotations.adds_after(self, before: Quotations, from: Int) -> Bool {
  every span in @speech { before.speech.has(span) or from <= span.from }
}

// Whether the candidate, if there is one, is among the marks so far and outside any speech.
spec fn is_waiting(candidate: Mark?, seen: [Mark], speech: [Span]) -> Bool {
  if candidate is some(opener) {
    seen.has(opener)
      and opener.role is :may_open
      and every span in speech { span.to <= opener.at or opener.at < span.from }
  }
}

spec fn Candidates.are_waiting(self, seen: [Mark], quotations: Quotations) -> Bool {
  is_waiting(@doubtful, seen, quotations.speech)
    and is_waiting(@last_resort, seen, quotations.speech)
    and if @doubtful is some(one) and @last_resort is some(other) {
      one.paragraph == other.paragraph
    }
}

spec fn Lookahead.is_right(self, found: [Mark], next: Int) -> Bool {
  @sure <= next or @sure >= found.size or found[@sure].family is :single
}
