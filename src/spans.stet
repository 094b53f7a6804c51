// The positions from `from` up to, but not including, `to`. They count characters, words, sentences
// or lines.
pub data Span { from: Size, to: Size } where from <= to

pub fn Span.text_in(self, text: [Char]) -> Text {
  var part = ""
  for c in text[@from..@to] { part.push_char(c) }
  part
}

pub spec fn Span.includes(self, inner: Span) -> Bool { @from <= inner.from and inner.to <= @to }

pub spec fn covers(spans: [Span], at: Int) -> Bool {
  any span in spans { span.from <= at < span.to }
}

// Whether each span ends before any later one begins.
pub spec fn are_in_order(spans: [Span]) -> Bool {
  every j in 0..spans.size {
    every i in 0..j { spans[i].to <= spans[j].from }
  }
}

// Whether the spans follow one another from 0 to `size`, with no gap, overlap or empty span.
pub spec fn tiles(spans: [Span], size: Int) -> Bool {
  (spans.first()?.from else 0) == 0
    and (spans.last()?.to else 0) == size
    and (every span in spans { span.from < span.to <= size })
    and (every i in 1..spans.size { spans[i - 1].to == spans[i].from })
}

// Returns the span that covers `at`. The spans have to be in order.
pub fn around(spans: [Span], at: Size) -> Span? {
  claim result is none or covers(spans, at)

  span = try spans.get(spans.partition_point(span => span.to <= at))
  if span.from <= at { span } else { none }
}

// Cuts the positions from 0 to `starts.size` into spans. One begins at 0, and another wherever
// `starts` is true.
pub fn cut(starts: [Bool]) -> List<Span> {
  claim tiles(result, starts.size) and are_in_order(result)
  claim every at in 0..starts.size { covers(result, at) }
  claim every span in result { span.from == 0 or starts[span.from] }
  claim every span in result { span.to == starts.size or starts[span.to] }
  claim every span in result {
    every at in span.from + 1..span.to { not starts[at] }
  }

  var spans = List<Span>(), from = 0
  for at, is_start in starts {
    invariant tiles(spans, from) and (from == 0 or from < at and starts[from])

    if is_start and at > 0 {
      spans.push(Span { from, to: at })
      from = at
    }
  }

  if not starts.is_empty() { spans.push(Span { from, to: starts.size }) }
  spans
}

expect cut([]).is_empty()
expect cut([true, false, true]) == [Span { from: 0, to: 2 }, Span { from: 2, to: 3 }]
