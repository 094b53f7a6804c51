// Why judging a stretch at a time gives the answers that the claims ask for.
part of person

// A passage without the narrator lies inside one stretch, so the whole stretch decides.
proof fn stretch_decides(sentences: [Subject], span: Span, length: Int) {
  require is_stretch(sentences, span)
  claim every at in span.from..span.to {
    is_lost_at(sentences, at, length)
      == (sentences[at] is not :narrator and is_too_long(sentences[span.from..span.to], length))
  }

  whole = sentences[span.from..span.to]
  rest = if sentences[span.from] is :narrator {
    Span { from: span.from + 1, to: span.to }
  } else {
    span
  }

  prove whole == sentences[span.from..rest.from] + sentences[rest.from..rest.to]
  prove is_too_long(whole, length) == lacks_narrator(sentences, rest, length)
  prove every passage: Span {
    if span.includes(passage) and lacks_narrator(sentences, passage, length) {
      is_too_long(whole, length)
    }
  } by {
    prove whole
      == sentences[span.from..passage.from]
        + sentences[passage.from..passage.to]
        + sentences[passage.to..span.to]
  }
}

proof fn stretch_adds(people: [Subject], span: Span) {
  require is_stretch(people, span) and not people.has(:nobody)
  claim lost_count(people, span.to)
    == lost_count(people, span.from)
      + if is_too_long(people[span.from..span.to], 3) {
        people[span.from..span.to].count(is_about_others)
      } else {
        0
      }

  stretch_decides(people, span, 3)
}

proof fn lost_are_others(people: [Subject], to: Int) {
  require 0 <= to <= people.size
  claim lost_count(people, to) <= to - people[..to].count(subject => subject is :narrator)
  decreases to

  if to > 0 { lost_are_others(people, to - 1) }
}
