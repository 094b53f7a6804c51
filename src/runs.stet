// Finds sustained departures among a scene's sentences.
import ./spans { Span }

// How many sentences it takes to make a departure sustained.
pub type Length = Int where it >= 1

// Whether a sentence departs from the way its scene is told, keeps to it, or doesn't say.
pub type Stance = departs | keeps | silent

pub fn departure_count(stances: [Stance], run: Span) -> Int {
  stances[run.from..run.to].count(stance => stance is :departs)
}

// Whether enough of a passage's sentences depart, and none of them keeps to the scene.
pub spec fn is_sustained(stances: [Stance], passage: Span, length: Int) -> Bool {
  passage.to <= stances.size
    and stances[passage.from..passage.to].count(stance => stance is :departs) >= length
    and every at in passage.from..passage.to { stances[at] is not :keeps }
}

// Returns each stretch between sentences that keep to the scene, if enough of it departs. A stretch
// includes the keeping sentence that comes before it.
pub fn sustained(stances: [Stance], length: Length) -> List<Span> {
  claim every run in result {
    run.to <= stances.size
      and stances[run.from..run.to].count(stance => stance is :departs) >= length
      and every at in run.from + 1..run.to { stances[at] is not :keeps }
  }

  // No sustained departure is missed, and no sentence is in two runs.
  claim every passage: Span {
    if is_sustained(stances, passage, length) {
      any run in result { run.includes(passage) }
    }
  }

  claim spans.are_in_order(result)

  stretches = spans.cut(stances.map(stance => stance is :keeps))
  prove every passage: Span {
    if is_sustained(stances, passage, length) {
      any run in stretches {
        run.includes(passage) and departure_count(stances, run) >= length
      }
    }
  } by {
    if stretches.first_where(run => run.from <= passage.from < run.to) is some(run) {
      prove run.includes(passage)
      prove stances[run.from..run.to]
        == stances[run.from..passage.from]
          + stances[passage.from..passage.to]
          + stances[passage.to..run.to]
      prove departure_count(stances, run) >= length
    }
  }

  stretches.filter(stretch => departure_count(stances, stretch) >= length)
}

test "a run is ended by a sentence that keeps to the scene, but not by a silent one" {
  expect sustained([:departs, :departs, :keeps, :departs], 3).is_empty()
  expect sustained([:keeps, :keeps, :departs, :silent, :departs, :departs, :keeps], 3)
    == [Span { from: 1, to: 6 }]
}
