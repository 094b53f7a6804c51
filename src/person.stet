// Decides whether a scene is told in the first person, and which sentences depart from that.
//
// The two directions aren't alike. One "I" can only be the narrator, but a first-person narrator
// writes "he" and "she" all the time, so only a long absence of the "I" means anything.
part rules/person, proofs/person

import ./runs { Stance }
import ./spans { Span }
import ./subjects { Subject }

// Third means not first.
pub type Person = first | third

pub fn Person.other(self) -> Person {
  claim result != self

  if self is :first { :third } else { :first }
}

// This many sentences about other people are a passage of their own. It's fixed, so that
// --sustained changes what's reported and not what's inferred.
const passage_length = 3

// Splits the sentences at each one that shows the narrator, which begins its stretch.
fn stretches(sentences: [Subject]) -> List<Span> {
  claim spans.tiles(result, sentences.size)
  claim every span in result { is_stretch(sentences, span) }

  spans.cut(sentences.map(subject => subject is :narrator))
}

fn is_about_others(subject: Subject) -> Bool {
  claim result == (subject is not :narrator | :nobody)

  subject is :inner_life | :somebody | :speech_tag
}

// Whether the narrator seems to have left a stretch, and isn't just watching.
fn loses_narrator(stretch: [Subject], length: runs.Length) -> Bool {
  claim result == is_too_long(stretch, length)

  count = stretch.count(subject => subject is :inner_life | :somebody)
  if stretch.has(:inner_life) { count >= length } else { count / 2 >= length }
}

// Weighs the sentences that are told without the narrator against the rest. A tie goes to the way
// that the scene opens. Returns none if no sentence is about anybody.
pub fn prevailing(sentences: [Subject]) -> Person? {
  claim is_prevailing(result, sentences)

  // A scene with no "I" isn't in the first person, and one that's mostly "I" is.
  claim if result == :first { sentences.has(:narrator) }
  claim if sentences.count(subject => subject is :narrator) > sentences.count(is_about_others) {
    result == :first
  }

  people = sentences.filter(subject => subject is not :nobody)
  if people.is_empty() { return none }
  first = people.find(:narrator) else return :third
  last = people.find_last(:narrator) else panic("the narrator was just found")

  // Other people frame the scene if it opens with them, before any "I" has been heard.
  edge_count = first + (people.size - 1 - last)
  is_framed = first > 0 and edge_count >= passage_length
  unframed = if is_framed { people[first..last + 1] } else { people[..] }
  var without_narrator = people.size - unframed.size
  found = stretches(unframed)
  for i, span in found {
    invariant without_narrator
      == people.size
        - unframed.size
        + lost_count(unframed, if i == 0 { 0 } else { found[i - 1].to })

    proof stretch_adds(unframed, span)
    stretch = unframed[span.from..span.to]
    if loses_narrator(stretch, passage_length) {
      without_narrator += stretch.count(is_about_others)
    }
  }

  proof lost_are_others(unframed, unframed.size)
  prove people.size
    == sentences.count(subject => subject is :narrator) + sentences.count(is_about_others)
  prove people.count(subject => subject is :narrator)
    == sentences.count(subject => subject is :narrator)
  prove if is_framed { people == people[..first] + unframed + people[last + 1..] }
  prove unframed.count(subject => subject is :narrator)
    == people.count(subject => subject is :narrator)
  with_narrator = people.size - without_narrator
  is_first =
    with_narrator > without_narrator or (with_narrator == without_narrator and not is_framed)
  if is_first { :first } else { :third }
}

// In a first-person scene, sentences about other people depart only where the narrator is lost.
pub fn stances_in_first(sentences: [Subject], length: runs.Length) -> List<Stance> {
  claim result.size == sentences.size
  claim every at, stance in result { stance == stance_in_first(sentences, at, length) }

  var stances = List<Stance>()
  found = stretches(sentences)
  for i, span in found {
    invariant stances.size == if i == 0 { 0 } else { found[i - 1].to }
    invariant every at, stance in stances { stance == stance_in_first(sentences, at, length) }

    proof stretch_decides(sentences, span, length)
    stretch = sentences[span.from..span.to]
    is_lost = loses_narrator(stretch, length)
    for subject in stretch {
      stances.push(match subject {
        :narrator => :keeps
        :inner_life | :somebody => if is_lost { :departs } else { :silent }
        :speech_tag | :nobody => :silent
      })
    }
  }

  stances
}

// In any other scene, each "I" departs. A passage that has slipped still mentions other people, so
// it only ends when they've had a passage of their own.
pub fn stances_outside_first(sentences: [Subject]) -> List<Stance> {
  claim result.size == sentences.size
  claim every at, stance in result { stance == stance_outside_first(sentences, at) }

  var stances = List<Stance>(), others_since = 0
  for at, subject in sentences {
    invariant others_since == since_narrator(sentences[..at]).count(is_about_others)

    if subject is :narrator { others_since = 0 }
    if is_about_others(subject) { others_since += 1 }

    stances.push(
      if subject is :narrator {
        :departs
      } else if others_since >= passage_length {
        :keeps
      } else {
        :silent
      }
    )
  }

  stances
}
