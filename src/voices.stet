// Gives each character of a scene its voice.
import ./spans { Span }

pub type Voice = speech | thought | narration

// A stretch of text in one voice.
pub data Passage { span: Span, voice: Voice }

fn paint(edit voices: [Voice], stretches: [Span], voice: Voice) {
  claim every at in 0..voices.size {
    voices[at] == if spans.covers(stretches, at) { voice } else { (old voices)[at] }
  }

  for span in stretches { voices[span.from..span.to].fill(voice) }
}

// Returns a voice for each of `size` characters. Speech wins where it overlaps thought, since
// italics inside speech are only emphasis.
pub fn assign(size: Size, speech: [Span], thoughts: [Span]) -> List<Voice> {
  claim result.size == size
  claim every at in 0..size { (result[at] is :speech) == spans.covers(speech, at) }
  claim every at in 0..size {
    (result[at] is :narration) == not (spans.covers(speech, at) or spans.covers(thoughts, at))
  }

  var voices = List.filled(size, Voice.narration)
  paint(edit voices, thoughts, :thought)
  paint(edit voices, speech, :speech)
  voices
}

pub fn passages(voices: [Voice]) -> List<Passage> {
  // Each character is in exactly one passage, and that passage has its voice.
  claim spans.tiles(result.map(passage => passage.span), voices.size)
  claim every passage in result {
    every at in passage.span.from..passage.span.to { voices[at] == passage.voice }
  }

  changes = List.filled_by(voices.size, at => at > 0 and voices[at] != voices[at - 1])
  spans.cut(changes).map(span => Passage { span, voice: voices[span.from] })
}

expect assign(4, speech: [Span { from: 0, to: 2 }], thoughts: [Span { from: 1, to: 3 }])
  == [:speech, :speech, :thought, :narration]

expect passages([:speech, :speech, :narration]) == [
  Passage { span: Span { from: 0, to: 2 }, voice: :speech },
  Passage { span: Span { from: 2, to: 3 }, voice: :narration },
]
