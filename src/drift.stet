// Infers how a scene is told, and finds the passages that drift from that.
import ./narration { Word }
import ./person
import ./runs { Stance }
import ./spans { Span }
import ./subjects { Subject }
import ./tense { Tense }
import ./verbs { Verbs }

pub data Settings { verbs: Verbs, sustained: runs.Length }

pub type Departure = into_tense(Tense) | into_first_person | out_of_first_person

// `clues` are the words that gave it away, in order.
pub data Slip { departure: Departure, sentence_count: Int, clues: List<Span> }

// The tense or the person is none if no sentence shows one.
pub data Telling { tense: Tense?, is_first_person: Bool?, slips: List<Slip> }

// What one sentence shows of its tense and its subject, and the words that show each.
data Reading { tense: Tense?, tense_clues: List<Span>, subject: Subject, subject_clues: List<Span> }

fn Reading.clues(self, departure: Departure) -> [Span] {
  if departure is :into_tense(_) { @tense_clues } else { @subject_clues }
}

spec fn are_words(clues: [Span], words: [Word]) -> Bool {
  every clue in clues {
    any word in words { word.span == clue }
  }
}

pub spec fn cites_only(slip: Slip, words: [Word]) -> Bool { are_words(slip.clues, words) }

fn read_sentence(sentence: [Word], known: Verbs) -> Reading {
  claim are_words(result.tense_clues, sentence) and are_words(result.subject_clues, sentence)

  verb_clues = tense.clues(sentence, known)
  sighting = subjects.sighting(sentence, verb_clues, known)
  Reading {
    tense: tense.of_sentence(verb_clues),
    tense_clues: verb_clues.map(clue => sentence[clue.index].span),
    subject: sighting.subject,
    subject_clues: sighting.clues.map(index => sentence[index].span),
  }
}

fn read_sentences(words: [Word], known: Verbs) -> List<Reading> {
  claim every sentence in result {
    are_words(sentence.tense_clues, words) and are_words(sentence.subject_clues, words)
  }

  narration.sentences(words).map(span => read_sentence(words[span.from..span.to], known))
}

// A tie goes to the tense that the scene opens in.
fn prevailing_tense(sentences: [Tense?]) -> Tense? {
  claim (result is none) == sentences.all(shown => shown is none)
  claim if result is some(usual) {
    sentences.count(shown => shown == usual) >= sentences.count(shown => shown == usual.other())
  }

  past_count = sentences.count(shown => shown == :past)
  present_count = sentences.count(shown => shown == :present)
  if past_count > present_count { return :past }
  if present_count > past_count { return :present }
  sentences[try sentences.find_where(shown => shown is not none)]
}

spec fn cites_only_clues(slip: Slip, sentences: [Reading]) -> Bool {
  every clue in slip.clues {
    any sentence in sentences { sentence.clues(slip.departure).has(clue) }
  }
}

fn slip_of(departure: Departure, sentences: [Reading], stances: [Stance], run: Span) -> Slip {
  claim result.sentence_count == runs.departure_count(stances, run)
  claim cites_only_clues(result, sentences)

  var clues = List<Span>()
  for at in run.from..run.to {
    if stances[at] is :departs { clues.extend(sentences[at].clues(departure)) }
  }

  Slip { departure, sentence_count: runs.departure_count(stances, run), clues }
}

fn slips_of(
  departure: Departure,
  sentences: [Reading],
  stances: [Stance],
  length: runs.Length,
) -> List<Slip> {
  claim every slip in result {
    slip.sentence_count >= length and cites_only_clues(slip, sentences)
  }

  runs.sustained(stances, length).map(run => slip_of(departure, sentences, stances, run))
}

fn tense_stance(shown: Tense?, usual: Tense) -> Stance {
  if shown is none { :silent } else if shown == usual { :keeps } else { :departs }
}

fn judge(sentences: [Reading], length: runs.Length) -> Telling {
  claim every slip in result.slips {
    slip.sentence_count >= length and cites_only_clues(slip, sentences)
  }

  var slips = List<Slip>()
  tenses = sentences.map(sentence => sentence.tense)
  prevailing = prevailing_tense(tenses)
  if prevailing is some(usual) {
    stances = tenses.map(shown => tense_stance(shown, usual))
    slips += slips_of(:into_tense(usual.other()), sentences, stances, length)
  }

  seen = sentences.map(sentence => sentence.subject)
  is_first_person = person.is_first(seen)
  if is_first_person == true {
    slips += slips_of(
      :out_of_first_person,
      sentences,
      person.stances_in_first(seen, length),
      length,
    )
  } else if is_first_person == false {
    slips += slips_of(:into_first_person, sentences, person.stances_outside_first(seen), length)
  }

  Telling { tense: prevailing, is_first_person, slips }
}

pub fn find(words: [Word], settings: Settings) -> Telling {
  claim every slip in result.slips { cites_only(slip, words) }
  claim every slip in result.slips { slip.sentence_count >= settings.sustained }

  judge(read_sentences(words, settings.verbs), settings.sustained)
}
