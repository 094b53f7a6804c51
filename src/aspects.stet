// Tense and person are the aspects of a telling. Each has two values, and `judge` treats them
// alike. This is all that it needs to know of either.
part of drift

trait Aspect: Copy + Owned {
  is_named_in(terms: notes.Terms) -> Bool
  prevailing(sentences: [Reading]) -> Self?
  departures() -> [Departure; 2]  // into each value
  departure_from(self) -> Departure

  // What's claimed of `judge`.
  spec is_judged_right(
    shown: Self?,
    slips: [Slip],
    sentences: [Reading],
    agreed: Self?,
    length: Int,
  ) -> Bool
}

Tense is Aspect {
  fn is_named_in(terms: notes.Terms) -> Bool { terms.tense is not none }
  fn prevailing(sentences: [Reading]) -> Tense? { prevailing_tense(sentences) }
  fn departures() -> [Departure; 2] { [:into_tense(:past), :into_tense(:present)] }
  fn departure_from(self) -> Departure { :into_tense(@other()) }

  spec fn is_judged_right(
    shown: Tense?,
    slips: [Slip],
    sentences: [Reading],
    agreed: Tense?,
    length: Int,
  ) -> Bool {
    has_right_tenses(shown, slips, sentences, agreed, length)
      and spares_agreed_tense(slips, sentences, agreed)
      and every slip in slips { slip.departure is :into_tense(_) }
  }
}

Person is Aspect {
  fn is_named_in(terms: notes.Terms) -> Bool { terms.person is not none }

  fn prevailing(sentences: [Reading]) -> Person? {
    person.prevailing(sentences.map(sentence => sentence.subject))
  }

  fn departures() -> [Departure; 2] { [:into_person(:first), :into_person(:third)] }
  fn departure_from(self) -> Departure { :into_person(@other()) }

  spec fn is_judged_right(
    shown: Person?,
    slips: [Slip],
    sentences: [Reading],
    agreed: Person?,
    length: Int,
  ) -> Bool {
    has_right_persons(shown, slips, sentences, agreed, length)
      and every slip in slips { slip.departure is :into_person(_) }
  }
}
