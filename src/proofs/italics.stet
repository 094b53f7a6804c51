// What holds of a Finder partway through a scene.
part of italics

spec fn Marker.only_opens(self) -> Bool { @emphasis.is_italic and @role is :opens }

// Whether all that it holds is in order, and comes before `end`.
spec fn Finder.is_before(self, end: Int) -> Bool {
  spans.are_in_order(@thoughts)
    and (every thought in @thoughts { thought.from < thought.to <= end })
    and every style: Style {
      every j, opener in @openers_of(style) {
        opener.from < end and every i in 0..j { @openers_of(style)[i].from < opener.from }
      }
    }
}

// Whether a thought begins at `from`, or may yet.
spec fn Finder.has_start(self, from: Int) -> Bool {
  (any thought in @thoughts { thought.from == from }) or any style: Style {
    any opener in @openers_of(style) { opener.from == from }
  }
}

// Whether italics opened at `from`, outside speech, and haven't closed.
spec fn Finder.is_open_at(self, from: Int) -> Bool {
  any style: Style {
    any opener in @openers_of(style) { opener.from == from and opener.runs_on() }
  }
}

spec fn Finder.runs_to(self, from: Int, to: Int) -> Bool {
  any thought in @thoughts { thought.from <= from and thought.to == to }
}

// Whether the only change to its thoughts is that some are now part of one that ends at `to`.
spec fn Finder.grows_from(self, before: Finder, to: Int) -> Bool {
  (every thought in @thoughts { before.thoughts.has(thought) or thought.to == to })
    and every thought in before.thoughts { @thoughts.has(thought) or @runs_to(thought.from, to) }
}

spec fn Finder.adds_no_start(self, before: Finder, to: Int) -> Bool {
  every from in 0..to {
    if @has_start(from) { before.has_start(from) }
  }
}

// Whether the marker has opened nothing, and all that was open still is, or is thought through it.
spec fn Finder.only_closes(self, before: Finder, marker: Marker) -> Bool {
  @is_before(marker.span.to)
    and @grows_from(before, marker.span.to)
    and @adds_no_start(before, marker.span.to)
    and every from in 0..marker.span.from {
      if before.is_open_at(from) { @is_open_at(from) or @runs_to(from, marker.span.to) }
    }
}

spec fn Finder.is_marked(self, text: [Char], paragraphs: [Span]) -> Bool {
  (every from: Size {
    not @has_start(from) or text.get(from) is some('*' | '_' | '<')
  })
    and every thought in @thoughts {
      ends_with_marker(thought, text) or any paragraph in paragraphs { paragraph.to == thought.to }
    }
}

spec fn Finder.misses_none(self, text: [Char], done: [Span], speech: [Span]) -> Bool {
  every paragraph in done {
    every at in paragraph.from..paragraph.to {
      if is_plain_opener(text, paragraph, at) and not spans.covers(speech, at) {
        is_thought_from(@thoughts, text, paragraph, at)
      }
    }
  }
}
