// The terms in which the claims say what a scene's tense, person and slips have to be.
part of drift

spec fn Reading.has_clues(self) -> Bool {
  (@tense is none or not @tense_clues.is_empty())
    and (@subject is :nobody or not @subject_clues.is_empty())
}

spec fn are_words(clues: [Span], words: [Word]) -> Bool {
  every clue in clues {
    any word in words { word.span == clue }
  }
}

pub spec fn cites_only(slip: Slip, words: [Word]) -> Bool { are_words(slip.clues, words) }

// Whether `usual` is the tense that most sentences are in. A tie goes to the first that has one.
spec fn is_prevailing(usual: Tense?, sentences: [Reading]) -> Bool {
  past_count = sentences.count(sentence => sentence.tense == :past)
  present_count = sentences.count(sentence => sentence.tense == :present)
  opening = sentences.first_where(sentence => sentence.tense is not none)
  match usual {
    none => opening is none
    some(:past) => past_count > present_count
      or (past_count == present_count and opening is some(first) and first.tense == :past)
    some(:present) => present_count > past_count
      or (past_count == present_count and opening is some(first) and first.tense == :present)
  }
}

spec fn cites_only_clues(slip: Slip, sentences: [Reading]) -> Bool {
  every clue in slip.clues {
    any sentence in sentences { sentence.clues(slip.departure).has(clue) }
  }
}

// Whether the slip counts just the passage's departing sentences, and cites just their clues.
spec fn is_about(slip: Slip, passage: Span, sentences: [Reading], stances: [Stance]) -> Bool {
  passage.to <= stances.size == sentences.size
    and slip.sentence_count == stances[passage.from..passage.to].count(stance => stance is :departs)
    and slip.clues
      == range_list(passage.from, passage.to).flat_map(at => if stances[at] is :departs {
        sentences[at].clues(slip.departure)
      } else {
        []
      })
}

spec fn is_real(slip: Slip, sentences: [Reading], stances: [Stance], length: Int) -> Bool {
  any passage: Span {
    runs.is_sustained(stances, passage, length) and is_about(slip, passage, sentences, stances)
  }
}

// Whether the slips of one kind report every sustained departure, and nothing else.
spec fn reports_departures(
  slips: [Slip],
  departure: Departure,
  sentences: [Reading],
  stances: [Stance],
  length: Int,
) -> Bool {
  is_each_real = every slip in slips {
    slip.departure != departure or is_real(slip, sentences, stances, length)
  }

  is_none_missed = every passage: Span {
    if runs.is_sustained(stances, passage, length) {
      any slip in slips {
        slip.departure == departure and any run: Span {
          run.includes(passage) and is_about(slip, run, sentences, stances)
        }
      }
    }
  }

  is_each_real and is_none_missed
}

spec fn departures_have_clues(
  departure: Departure,
  sentences: [Reading],
  stances: [Stance],
) -> Bool {
  stances.size == sentences.size and every at, stance in stances {
    stance is not :departs or not sentences[at].clues(departure).is_empty()
  }
}

// Whether the scene's tense and its slips of tense are the ones that its sentences show.
spec fn has_right_tenses(telling: Telling, sentences: [Reading], length: Int) -> Bool {
  stances = sentences.map(sentence => {
    if sentence.tense is none {
      Stance.silent
    } else if sentence.tense == telling.tense {
      :keeps
    } else {
      :departs
    }
  })

  is_prevailing(telling.tense, sentences)
    and (every slip in telling.slips {
      if slip.departure is :into_tense(other) { telling.tense == other.other() }
    })
    and if telling.tense is some(usual) {
      reports_departures(telling.slips, :into_tense(usual.other()), sentences, stances, length)
    }
}

// The same, for its person.
spec fn has_right_persons(telling: Telling, sentences: [Reading], length: Int) -> Bool {
  seen = sentences.map(sentence => sentence.subject)
  in_first = range_list(0, seen.size).map(at => person.stance_in_first(seen, at, length))
  outside_first = range_list(0, seen.size).map(at => person.stance_outside_first(seen, at))

  person.is_prevailing(telling.is_first_person, seen)
    and if telling.is_first_person == true {
      reports_departures(telling.slips, :out_of_first_person, sentences, in_first, length)
    } else {
      every slip in telling.slips { slip.departure is not :out_of_first_person }
    }
    and if telling.is_first_person == false {
      reports_departures(telling.slips, :into_first_person, sentences, outside_first, length)
    } else {
      every slip in telling.slips { slip.departure is not :into_first_person }
    }
}
