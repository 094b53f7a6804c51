// Infers how a scene is told, and finds the passages that drift from that, or from what was agreed.
part aspects, rules/drift

import ./narration
import ./notes { Section }
import ./person { Person }
import ./runs { Stance }
import ./spans { Span }
import ./subjects { Subject }
import ./tense { Tense }
import ./verbs { Verbs }
import ./words { Word }

// `tense` and `person` are what's agreed for every chapter, if anything is.
pub data Settings {
  verbs: Verbs,
  sustained: runs.Length,
  tense: Tense? = none,
  person: Person? = none,
}

pub type Departure = into_tense(Tense) | into_person(Person)

pub data Slip {
  departure: Departure,
  is_agreed: Bool,  // It departs from what was agreed, and not just from what was inferred.
  sentence_count: Int,
  clues: List<Span>,  // the words that gave it away, in order
}

// The tense or the person is none if no sentence shows one.
pub data Telling { tense: Tense?, person: Person?, slips: List<Slip> }

// What one sentence shows of its tense and its subject, and the words that show each.
data Reading {
  section: Section,
  tense: Tense?,
  tense_clues: List<Span>,
  subject: Subject,
  subject_clues: List<Span>,
}

fn Reading.clues(self, departure: Departure) -> [Span] {
  if departure is :into_tense(_) { @tense_clues } else { @subject_clues }
}

fn read_sentence(sentence: [Word], sections: [Section], known: Verbs) -> Reading {
  claim result.section == notes.section_at(sections, sentence[0].span.from)
  claim are_words(result.tense_clues, sentence) and are_words(result.subject_clues, sentence)
  claim result.has_clues()

  verb_clues = tense.clues(sentence, known)
  sighting = subjects.sighting(sentence, verb_clues, known)
  Reading {
    section: notes.section_at(sections, sentence[0].span.from),
    tense: tense.of_sentence(verb_clues),
    tense_clues: verb_clues.map(clue => sentence[clue.index].span),
    subject: sighting.subject,
    subject_clues: sighting.clues.map(index => sentence[index].span),
  }
}

fn read_sentences(words: [Word], sections: [Section], known: Verbs) -> List<Reading> {
  claim result.size == narration.sentences(words).size
  claim every i, span in narration.sentences(words) {
    result[i] == read_sentence(words[span.from..span.to], sections, known)
  }

  claim every sentence in result {
    are_words(sentence.tense_clues, words) and are_words(sentence.subject_clues, words)
  }

  claim have_clues(result)

  narration.sentences(words).map(span => read_sentence(words[span.from..span.to], sections, known))
}

fn prevailing_tense(sentences: [Reading]) -> Tense? {
  claim (result is none) == sentences.all(sentence => sentence.tense is none)
  claim is_prevailing(result, sentences)

  past_count = sentences.count(sentence => sentence.tense == :past)
  present_count = sentences.count(sentence => sentence.tense == :present)
  if past_count > present_count { return :past }
  if present_count > past_count { return :present }
  sentences[try sentences.find_where(sentence => sentence.tense is not none)].tense
}

fn slip_of(
  departure: Departure,
  is_agreed: Bool,
  sentences: [Reading],
  stances: [Stance],
  run: Span,
) -> Slip {
  require run.to <= stances.size == sentences.size
  claim result.departure == departure and result.is_agreed == is_agreed
  claim is_about(result, run, sentences, stances)
  claim cites_only_clues(result, sentences)
  claim if departures_have_clues(departure, sentences, stances) {
    result.clues.size >= result.sentence_count
  }

  var clues = List<Span>()
  for at in run.from..run.to {
    invariant if departures_have_clues(departure, sentences, stances) {
      clues.size >= stances[run.from..at].count(stance => stance is :departs)
    }

    if stances[at] is :departs { clues.extend(sentences[at].clues(departure)) }
  }

  Slip { departure, is_agreed, sentence_count: runs.departure_count(stances, run), clues }
}

fn tense_stance(shown: Tense?, usual: Tense) -> Stance {
  if shown is none { :silent } else if shown == usual { :keeps } else { :departs }
}

fn stances_of(departure: Departure, sentences: [Reading], length: runs.Length) -> List<Stance> {
  claim result == right_stances(departure, sentences, length)
  claim result.size == sentences.size
  claim if have_clues(sentences) { departures_have_clues(departure, sentences, result) }

  seen = sentences.map(sentence => sentence.subject)
  match departure {
    :into_tense(other) => sentences.map(sentence => tense_stance(sentence.tense, other.other()))
    :into_person(:first) => person.stances_outside_first(seen)
    :into_person(:third) => person.stances_in_first(seen, length)
  }
}

fn slips_of(
  departure: Departure,
  is_agreed: Bool,
  sentences: [Reading],
  length: runs.Length,
) -> List<Slip> {
  claim every slip in result {
    slip.departure == departure
      and slip.is_agreed == is_agreed
      and is_found_in(slip, sentences, length)
  }

  claim misses_none(result, departure, sentences, length)
  claim every slip in result { cites_its_tense(slip, sentences) }
  claim every slip in result {
    slip.sentence_count >= length and cites_only_clues(slip, sentences)
  }

  claim if have_clues(sentences) {
    every slip in result { slip.clues.size >= slip.sentence_count }
  }

  stances = stances_of(departure, sentences, length)
  found = runs.sustained(stances, length)
  slips = found.map(run => slip_of(departure, is_agreed, sentences, stances, run))
  prove every i, run in found { is_real(slips[i], sentences, stances, length) } by {
    run_is_real(slips[i], run, sentences, stances, length)
  }

  slips
}

// A run may begin with a sentence that keeps to the scene, which adds nothing to its slip.
proof fn run_is_real(slip: Slip, run: Span, sentences: [Reading], stances: [Stance], length: Int) {
  require is_about(slip, run, sentences, stances) and slip.sentence_count >= length >= 1
  require every at in run.from + 1..run.to { stances[at] is not :keeps }
  claim is_real(slip, sentences, stances, length)

  prove range_list(run.from, run.to) == [run.from] + range_list(run.from + 1, run.to)
}

// Returns which of the sentences each section has, if it has any.
fn by_section(sentences: [Reading]) -> List<Span> {
  claim every span in result { is_whole_section(sentences, span) }
  claim every span: Span {
    if is_whole_section(sentences, span) { result.has(span) }
  }

  changes = List.filled_by(
    sentences.size,
    at => at > 0 and sentences[at].section != sentences[at - 1].section,
  )
  found = spans.cut(changes)
  prove every span: Span {
    if is_whole_section(sentences, span) { found.has(span) }
  } by {
    prove spans.covers(found, span.from)
  }

  found
}

fn is_ruled_out(departure: Departure, terms: notes.Terms) -> Bool {
  claim result == forbids(terms, departure)

  (terms.tense is some(:only(noted)) and departure == :into_tense(noted.other()))
    or (terms.person is some(:only(noted)) and departure == :into_person(noted.other()))
}

// Returns the slips of one kind in the passages whose notes rule it out.
fn passage_slips(departure: Departure, sentences: [Reading], length: runs.Length) -> List<Slip> {
  claim every slip in result {
    slip.departure == departure and breaks_a_note(slip, sentences, length)
  }

  claim misses_none_in_passages(result, departure, sentences, length)
  claim are_well_cited(result, sentences, length)
  claim every agreed: Tense? { spares_agreed_tense(result, sentences, agreed) }

  var slips = List<Slip>()
  if not sentences.any(sentence => is_ruled_out(departure, sentence.section.terms)) { return slips }

  found = by_section(sentences)
  for done, span in found {
    invariant every earlier in found[..done] {
      if forbids(sentences[earlier.from].section.terms, departure) {
        misses_none(slips, departure, sentences[earlier.from..earlier.to], length)
      }
    }

    if is_ruled_out(departure, sentences[span.from].section.terms) {
      slips += slips_of(departure, true, sentences[span.from..span.to], length)
    }
  }

  slips
}

// Returns the scene's tense or person, and its slips of that kind. A passage whose note names one
// is judged by itself, and the rest as if that weren't there.
fn judge<A: Aspect>(sentences: [Reading], agreed: A?, length: runs.Length) -> (A?, List<Slip>) {
  claim A.is_judged_right(result.0, result.1, sentences, agreed, length)
  claim are_well_cited(result.1, sentences, length)

  // Most scenes have no notes, and their sentences needn't be copied.
  is_whole = sentences.all(sentence => not A.is_named_in(sentence.section.terms))
  rest = if is_whole {
    sentences
  } else {
    sentences.filter(sentence => not A.is_named_in(sentence.section.terms))[..]
  }

  prevailing = A.prevailing(rest) else A.prevailing(sentences)
  var slips = List<Slip>()
  if (agreed else prevailing) is some(usual) {
    slips += slips_of(usual.departure_from(), agreed is not none, rest, length)
  }

  [one, other] = A.departures()
  slips += passage_slips(one, sentences, length)
  slips += passage_slips(other, sentences, length)

  (prevailing, slips)
}

pub fn find(words: [Word], sections: [Section], settings: Settings) -> Telling {
  claim every slip in result.slips { cites_only(slip, words) }
  claim every slip in result.slips { slip.clues.size >= slip.sentence_count >= settings.sustained }

  spec all = read_sentences(words, sections, settings.verbs)
  claim has_right_tenses(result.tense, result.slips, all, settings.tense, settings.sustained)
  claim spares_agreed_tense(result.slips, all, settings.tense)
  claim has_right_persons(result.person, result.slips, all, settings.person, settings.sustained)

  sentences = read_sentences(words, sections, settings.verbs)
  (told_tense, tense_slips) = judge(sentences, settings.tense, settings.sustained)
  (told_person, person_slips) = judge(sentences, settings.person, settings.sustained)
  Telling { tense: told_tense, person: told_person, slips: tense_slips + person_slips }
}
