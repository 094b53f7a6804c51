// Infers how a scene is told, and finds the passages that drift from that.
part rules/drift

import ./narration { Word }
import ./person
import ./runs { Stance }
import ./spans { Span }
import ./subjects { Subject }
import ./tense { Tense }
import ./verbs { Verbs }

pub data Settings { verbs: Verbs, sustained: runs.Length }

pub type Departure = into_tense(Tense) | into_first_person | out_of_first_person

// `clues` are the words that gave it away, in order.
pub data Slip { departure: Departure, sentence_count: Int, clues: List<Span> }

// The tense or the person is none if no sentence shows one.
pub data Telling { tense: Tense?, is_first_person: Bool?, slips: List<Slip> }

// What one sentence shows of its tense and its subject, and the words that show each.
data Reading { tense: Tense?, tense_clues: List<Span>, subject: Subject, subject_clues: List<Span> }

fn Reading.clues(self, departure: Departure) -> [Span] {
  if departure is :into_tense(_) { @tense_clues } else { @subject_clues }
}

fn read_sentence(sentence: [Word], known: Verbs) -> Reading {
  claim are_words(result.tense_clues, sentence) and are_words(result.subject_clues, sentence)
  claim result.has_clues()

  verb_clues = tense.clues(sentence, known)
  sighting = subjects.sighting(sentence, verb_clues, known)
  Reading {
    tense: tense.of_sentence(verb_clues),
    tense_clues: verb_clues.map(clue => sentence[clue.index].span),
    subject: sighting.subject,
    subject_clues: sighting.clues.map(index => sentence[index].span),
  }
}

fn read_sentences(words: [Word], known: Verbs) -> List<Reading> {
  claim result.size == narration.sentences(words).size
  claim every i, span in narration.sentences(words) {
    result[i] == read_sentence(words[span.from..span.to], known)
  }

  claim every sentence in result {
    are_words(sentence.tense_clues, words) and are_words(sentence.subject_clues, words)
  }

  claim every sentence in result { sentence.has_clues() }

  narration.sentences(words).map(span => read_sentence(words[span.from..span.to], known))
}

fn prevailing_tense(sentences: [Reading]) -> Tense? {
  claim (result is none) == sentences.all(sentence => sentence.tense is none)
  claim is_prevailing(result, sentences)

  past_count = sentences.count(sentence => sentence.tense == :past)
  present_count = sentences.count(sentence => sentence.tense == :present)
  if past_count > present_count { return :past }
  if present_count > past_count { return :present }
  sentences[try sentences.find_where(sentence => sentence.tense is not none)].tense
}

fn slip_of(departure: Departure, sentences: [Reading], stances: [Stance], run: Span) -> Slip {
  require run.to <= stances.size == sentences.size
  claim result.departure == departure and is_about(result, run, sentences, stances)
  claim cites_only_clues(result, sentences)
  claim if departures_have_clues(departure, sentences, stances) {
    result.clues.size >= result.sentence_count
  }

  var clues = List<Span>()
  for at in run.from..run.to {
    invariant if departures_have_clues(departure, sentences, stances) {
      clues.size >= stances[run.from..at].count(stance => stance is :departs)
    }

    if stances[at] is :departs { clues.extend(sentences[at].clues(departure)) }
  }

  Slip { departure, sentence_count: runs.departure_count(stances, run), clues }
}

fn slips_of(
  departure: Departure,
  sentences: [Reading],
  stances: [Stance],
  length: runs.Length,
) -> List<Slip> {
  require stances.size == sentences.size
  claim every slip in result {
    slip.departure == departure
      and slip.sentence_count >= length
      and cites_only_clues(slip, sentences)
  }

  claim reports_departures(result, departure, sentences, stances, length)
  claim if departures_have_clues(departure, sentences, stances) {
    every slip in result { slip.clues.size >= slip.sentence_count }
  }

  found = runs.sustained(stances, length)
  slips = found.map(run => slip_of(departure, sentences, stances, run))
  prove every i, run in found { is_real(slips[i], sentences, stances, length) } by {
    run_is_real(slips[i], run, sentences, stances, length)
  }

  slips
}

// A run may begin with a sentence that keeps to the scene, which adds nothing to its slip.
proof fn run_is_real(slip: Slip, run: Span, sentences: [Reading], stances: [Stance], length: Int) {
  require is_about(slip, run, sentences, stances) and slip.sentence_count >= length >= 1
  require every at in run.from + 1..run.to { stances[at] is not :keeps }
  claim is_real(slip, sentences, stances, length)

  prove range_list(run.from, run.to) == [run.from] + range_list(run.from + 1, run.to)
}

fn tense_stance(shown: Tense?, usual: Tense) -> Stance {
  if shown is none { :silent } else if shown == usual { :keeps } else { :departs }
}

fn judge(sentences: [Reading], length: runs.Length) -> Telling {
  claim has_right_tenses(result, sentences, length)
  claim has_right_persons(result, sentences, length)
  claim if every sentence in sentences { sentence.has_clues() } {
    every slip in result.slips { slip.clues.size >= slip.sentence_count }
  }

  claim every slip in result.slips {
    slip.sentence_count >= length and cites_only_clues(slip, sentences)
  }

  var slips = List<Slip>()
  prevailing = prevailing_tense(sentences)
  if prevailing is some(usual) {
    stances = sentences.map(sentence => tense_stance(sentence.tense, usual))
    slips += slips_of(:into_tense(usual.other()), sentences, stances, length)
  }

  seen = sentences.map(sentence => sentence.subject)
  is_first_person = person.is_first(seen)
  if is_first_person == true {
    slips += slips_of(
      :out_of_first_person,
      sentences,
      person.stances_in_first(seen, length),
      length,
    )
  } else if is_first_person == false {
    slips += slips_of(:into_first_person, sentences, person.stances_outside_first(seen), length)
  }

  Telling { tense: prevailing, is_first_person, slips }
}

pub fn find(words: [Word], settings: Settings) -> Telling {
  claim every slip in result.slips { cites_only(slip, words) }
  claim every slip in result.slips { slip.clues.size >= slip.sentence_count >= settings.sustained }
  claim has_right_tenses(result, read_sentences(words, settings.verbs), settings.sustained)
  claim has_right_persons(result, read_sentences(words, settings.verbs), settings.sustained)

  judge(read_sentences(words, settings.verbs), settings.sustained)
}
