// Infers how a scene is told, and finds the passages that drift from that.
import ./narration { Word }
import ./person
import ./runs { Stance }
import ./spans { Span }
import ./subjects { Sighting }
import ./tense { Tense }
import ./verbs { Verbs }

pub data Settings { verbs: Verbs, sustained: runs.Length }

pub type Departure = into_tense(Tense) | into_first_person | out_of_first_person

// `clues` are the words that gave it away, in order.
pub data Slip { departure: Departure, sentence_count: Int, clues: List<Span> }

// The tense or the person is none if no sentence shows one.
pub data Telling { tense: Tense?, is_first_person: Bool?, slips: List<Slip> }

// One sentence's part in a possible slip. `clues` are indexes of the scene's words.
data Evidence { stance: Stance, clues: List<Int> }

// A tie goes to the tense that the scene opens in.
fn prevailing_tense(sentences: [Tense?]) -> Tense? {
  claim (result is none) == sentences.all(shown => shown is none)
  claim if result is some(usual) {
    sentences.count(shown => shown == usual) >= sentences.count(shown => shown == usual.other())
  }

  past_count = sentences.count(shown => shown == :past)
  present_count = sentences.count(shown => shown == :present)
  if past_count > present_count { return :past }
  if present_count > past_count { return :present }
  sentences[try sentences.find_where(shown => shown is not none)]
}

pub spec fn cites_only(slip: Slip, words: [Word]) -> Bool {
  every clue in slip.clues {
    any word in words { word.span == clue }
  }
}

fn slip_of(departure: Departure, run: [Evidence], words: [Word]) -> Slip {
  claim cites_only(result, words)
  claim result.sentence_count == run.count(sentence => sentence.stance is :departs)

  departing = run.filter(sentence => sentence.stance is :departs)
  indexes = departing.flat_map(sentence => sentence.clues)
  Slip { departure, sentence_count: departing.size, clues: indexes.map(index => words[index].span) }
}

fn slips_of(
  departure: Departure,
  evidence: [Evidence],
  words: [Word],
  length: runs.Length,
) -> List<Slip> {
  claim every slip in result { cites_only(slip, words) and slip.sentence_count >= length }

  found = runs.sustained(evidence.map(sentence => sentence.stance), length)
  found.map(run => slip_of(departure, evidence[run.from..run.to], words))
}

fn tense_evidence(clues: [tense.Clue], sentence: Span, prevailing: Tense) -> Evidence {
  stance: Stance = match tense.of_sentence(clues) {
    none => :silent
    some(shown) => if shown == prevailing { :keeps } else { :departs }
  }

  Evidence { stance, clues: clues.map(clue => sentence.from + clue.index) }
}

fn person_evidence(
  sightings: [Sighting],
  sentences: [Span],
  is_first: Bool,
  length: runs.Length,
) -> List<Evidence> {
  seen = sightings.map(sighting => sighting.subject)
  stances = if is_first {
    person.stances_in_first(seen, length)
  } else {
    person.stances_outside_first(seen)
  }

  List.filled_by(sentences.size, i => Evidence {
    stance: stances[i],
    clues: sightings[i].clues.map(index => sentences[i].from + index),
  })
}

pub fn find(words: [Word], settings: Settings) -> Telling {
  claim every slip in result.slips { cites_only(slip, words) }
  claim every slip in result.slips { slip.sentence_count >= settings.sustained }

  sentences = narration.sentences(words)
  verb_clues = sentences.map(span => tense.clues(words[span.from..span.to], settings.verbs))
  prevailing = prevailing_tense(verb_clues.map(clues => tense.of_sentence(clues)))

  var slips = List<Slip>()
  if prevailing is some(usual) {
    evidence =
      List.filled_by(sentences.size, i => tense_evidence(verb_clues[i], sentences[i], usual))
    slips += slips_of(:into_tense(usual.other()), evidence, words, settings.sustained)
  }

  sightings = List.filled_by(sentences.size, i => {
    subjects.sighting(words[sentences[i].from..sentences[i].to], verb_clues[i], settings.verbs)
  })

  is_first_person = person.is_first(sightings.map(sighting => sighting.subject))
  if is_first_person is some(is_first) {
    evidence = person_evidence(sightings, sentences, is_first, settings.sustained)
    departure: Departure = if is_first { :out_of_first_person } else { :into_first_person }
    slips += slips_of(departure, evidence, words, settings.sustained)
  }

  Telling { tense: prevailing, is_first_person, slips }
}
