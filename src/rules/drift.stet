// The terms in which the claims say what a scene's tense, person and slips have to be.
part of drift

spec fn Reading.has_clues(self) -> Bool {
  (@tense is none or not @tense_clues.is_empty())
    and (@subject is :nobody or not @subject_clues.is_empty())
}

spec fn have_clues(sentences: [Reading]) -> Bool {
  every sentence in sentences { sentence.has_clues() }
}

spec fn are_words(clues: [Span], words: [Word]) -> Bool {
  every clue in clues {
    any word in words { word.span == clue }
  }
}

pub spec fn cites_only(slip: Slip, words: [Word]) -> Bool { are_words(slip.clues, words) }

// Whether `usual` is the tense that most sentences are in. A tie goes to the first that has one.
spec fn is_prevailing(usual: Tense?, sentences: [Reading]) -> Bool {
  past_count = sentences.count(sentence => sentence.tense == :past)
  present_count = sentences.count(sentence => sentence.tense == :present)
  opening = sentences.first_where(sentence => sentence.tense is not none)
  match usual {
    none => opening is none
    some(:past) => past_count > present_count
      or (past_count == present_count and opening is some(first) and first.tense == :past)
    some(:present) => present_count > past_count
      or (past_count == present_count and opening is some(first) and first.tense == :present)
  }
}

spec fn cites_only_clues(slip: Slip, sentences: [Reading]) -> Bool {
  every clue in slip.clues {
    any sentence in sentences { sentence.clues(slip.departure).has(clue) }
  }
}

// Whether a slip of tense cites only sentences that are in the tense that it names.
spec fn cites_its_tense(slip: Slip, sentences: [Reading]) -> Bool {
  if slip.departure is :into_tense(other) {
    every clue in slip.clues {
      any sentence in sentences { sentence.tense_clues.has(clue) and sentence.tense == other }
    }
  }
}

// Whether each slip is long enough, and has a word of these sentences to cite for each that it
// counts.
spec fn are_well_cited(slips: [Slip], sentences: [Reading], length: Int) -> Bool {
  every slip in slips {
    slip.sentence_count >= length
      and cites_only_clues(slip, sentences)
      and if have_clues(sentences) { slip.clues.size >= slip.sentence_count }
  }
}

// Whether the slip counts just the passage's departing sentences, and cites just their clues.
spec fn is_about(slip: Slip, passage: Span, sentences: [Reading], stances: [Stance]) -> Bool {
  passage.to <= stances.size == sentences.size
    and slip.sentence_count == stances[passage.from..passage.to].count(stance => stance is :departs)
    and slip.clues
      == range_list(passage.from, passage.to).flat_map(at => if stances[at] is :departs {
        sentences[at].clues(slip.departure)
      } else {
        []
      })
}

spec fn is_real(slip: Slip, sentences: [Reading], stances: [Stance], length: Int) -> Bool {
  any passage: Span {
    runs.is_sustained(stances, passage, length) and is_about(slip, passage, sentences, stances)
  }
}

// Returns which of the sentences make the departure, and which end it, if they're read by
// themselves.
spec fn right_stances(departure: Departure, sentences: [Reading], length: Int) -> [Stance] {
  seen = sentences.map(sentence => sentence.subject)
  match departure {
    :into_tense(other) => sentences.map(sentence => {
      if sentence.tense is none {
        Stance.silent
      } else if sentence.tense == other {
        :departs
      } else {
        :keeps
      }
    })
    :into_person(:first) =>
      range_list(0, seen.size).map(at => person.stance_outside_first(seen, at))
    :into_person(:third) =>
      range_list(0, seen.size).map(at => person.stance_in_first(seen, at, length))
  }
}

// Whether the slip is a sustained departure among these sentences.
spec fn is_found_in(slip: Slip, sentences: [Reading], length: Int) -> Bool {
  is_real(slip, sentences, right_stances(slip.departure, sentences, length), length)
}

// Whether the slips report every sustained departure of one kind among these sentences.
spec fn misses_none(
  slips: [Slip],
  departure: Departure,
  sentences: [Reading],
  length: Int,
) -> Bool {
  stances = right_stances(departure, sentences, length)
  every passage: Span {
    if runs.is_sustained(stances, passage, length) {
      any slip in slips {
        slip.departure == departure and any run: Span {
          run.includes(passage) and is_about(slip, run, sentences, stances)
        }
      }
    }
  }
}

spec fn departures_have_clues(
  departure: Departure,
  sentences: [Reading],
  stances: [Stance],
) -> Bool {
  stances.size == sentences.size and every at, stance in stances {
    stance is not :departs or not sentences[at].clues(departure).is_empty()
  }
}

// Whether the span has all the sentences of one section, and no others.
spec fn is_whole_section(sentences: [Reading], span: Span) -> Bool {
  span.from < span.to <= sentences.size
    and (span.from == 0 or sentences[span.from - 1].section != sentences[span.from].section)
    and (span.to == sentences.size or sentences[span.to].section != sentences[span.from].section)
    and every at in span.from..span.to { sentences[at].section == sentences[span.from].section }
}

// Whether a note rules the departure out.
spec fn forbids(terms: notes.Terms, departure: Departure) -> Bool {
  match departure {
    :into_tense(other) => terms.tense is some(:only(noted)) and noted != other
    :into_person(other) => terms.person is some(:only(noted)) and noted != other
  }
}

// Whether the slip is a sustained departure from a note, within that note's passage.
spec fn breaks_a_note(slip: Slip, sentences: [Reading], length: Int) -> Bool {
  slip.is_agreed and any span: Span {
    is_whole_section(sentences, span)
      and forbids(sentences[span.from].section.terms, slip.departure)
      and is_found_in(slip, sentences[span.from..span.to], length)
  }
}

// Whether the slips report every sustained departure of one kind, in each passage that rules it
// out.
spec fn misses_none_in_passages(
  slips: [Slip],
  departure: Departure,
  sentences: [Reading],
  length: Int,
) -> Bool {
  every span: Span {
    if is_whole_section(sentences, span)
        and forbids(sentences[span.from].section.terms, departure) {
      misses_none(slips, departure, sentences[span.from..span.to], length)
    }
  }
}

// Whether the scene's tense is the one that its sentences show, and its slips of tense are just the
// sustained departures from a passage's note, or else from the agreed tense, or else from that one.
spec fn has_right_tenses(
  shown: Tense?,
  slips: [Slip],
  sentences: [Reading],
  agreed: Tense?,
  length: Int,
) -> Bool {
  rest = sentences.filter(sentence => sentence.section.terms.tense is none)
  usual = agreed else shown
  is_each_real = every slip in slips {
    if slip.departure is :into_tense(other) {
      breaks_a_note(slip, sentences, length)
        or (usual == other.other()
          and slip.is_agreed == (agreed is not none)
          and is_found_in(slip, rest, length))
    }
  }

  is_prevailing(shown, if rest.all(sentence => sentence.tense is none) { sentences } else { rest })
    and is_each_real
    and misses_none_in_passages(slips, :into_tense(:past), sentences, length)
    and misses_none_in_passages(slips, :into_tense(:present), sentences, length)
    and if usual is some(kept) { misses_none(slips, :into_tense(kept.other()), rest, length) }
}

// The same, for its person.
spec fn has_right_persons(
  shown: Person?,
  slips: [Slip],
  sentences: [Reading],
  agreed: Person?,
  length: Int,
) -> Bool {
  rest = sentences.filter(sentence => sentence.section.terms.person is none)
  seen = rest.map(sentence => sentence.subject)
  usual = agreed else shown
  is_each_real = every slip in slips {
    if slip.departure is :into_person(other) {
      breaks_a_note(slip, sentences, length)
        or (usual == other.other()
          and slip.is_agreed == (agreed is not none)
          and is_found_in(slip, rest, length))
    }
  }

  person.is_prevailing(
    shown,
    if seen.all(subject => subject is :nobody) {
      sentences.map(sentence => sentence.subject)
    } else {
      seen
    },
  )
    and is_each_real
    and misses_none_in_passages(slips, :into_person(:first), sentences, length)
    and misses_none_in_passages(slips, :into_person(:third), sentences, length)
    and if usual is some(kept) { misses_none(slips, :into_person(kept.other()), rest, length) }
}

// Whether each word that's cited for tense is from a sentence that isn't in its agreed tense, and
// that doesn't have leave to be in any.
spec fn spares_agreed_tense(slips: [Slip], sentences: [Reading], agreed: Tense?) -> Bool {
  every slip in slips {
    slip.departure is not :into_tense(_) or every clue in slip.clues {
      any sentence in sentences {
        sentence.tense_clues.has(clue) and match sentence.section.terms.tense {
          some(:only(noted)) => sentence.tense != noted
          some(:either) => false
          none => sentence.tense != agreed
        }
      }
    }
  }
}
