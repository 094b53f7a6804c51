// The terms in which the claims say when a scene is in the first person, and which sentences depart
// from that.
part of person

spec fn is_stretch(sentences: [Subject], span: Span) -> Bool {
  span.from < span.to <= sentences.size
    and (span.from == 0 or sentences[span.from] is :narrator)
    and (span.to == sentences.size or sentences[span.to] is :narrator)
    and every at in span.from + 1..span.to { sentences[at] is not :narrator }
}

// Whether there's too much about other people for a narrator who's only watching.
spec fn is_too_long(told: [Subject], length: Int) -> Bool {
  count = told.count(subject => subject is :inner_life | :somebody)
  count >= 2 * length or (count >= length and told.has(:inner_life))
}

spec fn lacks_narrator(sentences: [Subject], passage: Span, length: Int) -> Bool {
  passage.to <= sentences.size
    and (every at in passage.from..passage.to { sentences[at] is not :narrator })
    and is_too_long(sentences[passage.from..passage.to], length)
}

spec fn is_lost_at(sentences: [Subject], at: Int, length: Int) -> Bool {
  any passage: Span {
    passage.from <= at < passage.to and lacks_narrator(sentences, passage, length)
  }
}

spec fn lost_count(people: [Subject], to: Int) -> Int {
  range_list(0, to).count(at => is_lost_at(people, at, 3))
}

// Whether most of the sentences about people are told with the narrator.
spec fn keeps_narrator(people: [Subject]) -> Bool {
  first = people.find(:narrator) else return false
  last = people.find_last_where(subject => subject is :narrator) else return false
  inside = people[first..last + 1]
  frame = people.size - inside.size
  if first > 0 and frame >= 3 {
    2 * (frame + lost_count(inside, inside.size)) < people.size
  } else {
    2 * lost_count(people, people.size) <= people.size
  }
}

pub spec fn is_prevailing(usual: Person?, sentences: [Subject]) -> Bool {
  people = sentences.filter(subject => subject is not :nobody)
  match usual {
    none => people.is_empty()
    some(:first) => not people.is_empty() and keeps_narrator(people)
    some(:third) => not people.is_empty() and not keeps_narrator(people)
  }
}

pub spec fn stance_in_first(sentences: [Subject], at: Int, length: Int) -> Stance {
  match sentences.get(at) {
    some(:narrator) => :keeps
    some(:inner_life | :somebody) if is_lost_at(sentences, at, length) => :departs
    else => :silent
  }
}

spec fn since_narrator(sentences: [Subject]) -> [Subject] {
  last = sentences.find_last_where(subject => subject is :narrator) else return sentences
  sentences[last + 1..]
}

pub spec fn stance_outside_first(sentences: [Subject], at: Int) -> Stance {
  subject = sentences.get(at) else return :silent
  if subject is :narrator { return :departs }
  if since_narrator(sentences[..at + 1]).count(is_about_others) >= 3 { :keeps } else { :silent }
}
