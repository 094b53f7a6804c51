import ./helpers { strict_settings, told, usual_settings }

// Returns the words that each slip cites.
fn cited(scene: Str) -> List<Text> {
  text = scene.char_list()
  told(scene).slips.map(slip => slip.clues.map(clue => clue.text_in(text)).join(" "))
}

// ---- Tense ----

const four_past = "She ran. She hid. Rain fell. It was late. "

test "a scene's tense is that of most of its sentences, or else of its first" {
  expect told("She runs. She hid. She waited.").tense == :past
  expect told("Night. She runs. She hid.").tense == :present
  expect told(each("", "Night. Rain.", `"I ran."`)).tense is none
}

test "three sentences in the other tense are a slip, and two aren't" {
  expect cited(four_past + "She sits. He is there. Mara nods. She left.") == ["sits is nods"]
  expect cited(four_past + "She sits. He is there. She left. Mara nods.").is_empty()
  expect cited("She ran. She hid. She sat. " + "She waits. ".repeat(4)) == ["ran hid sat"]
}

test "a slip carries on past speech, fragments and mixed sentences" {
  expect cited(
    four_past + `She sits. "He left." Silence. She knows he lied.` + "\n\nShe eats. He nods."
  ) == ["sits eats nods"]
}

test "a phrase such as Arms crossed doesn't put its sentence in the past" {
  present = "She runs. She hides. She sits. She eats. "
  expect cited(
    present + "Arms crossed, Mara waits. Eyes closed, Mara sits. Teeth clenched, Tom runs."
  ).is_empty()
}

table Sentence | text: Str {
  past         | "She ran. "
  present      | "She runs. "
  fragment     | "Night. "
  speech       | "\"He is here. He was there.\" "
}

test "tense slips match a plain model" (sentences: List<Sentence>, agreed: Tense?) {
  tensed = sentences.filter(sentence => sentence is :past | :present)
  surplus = tensed.sum(sentence => if sentence is :past { 1 } else { -1 })
  usual: Sentence? = if surplus > 0 {
    :past
  } else if surplus < 0 {
    :present
  } else {
    tensed.first()
  }

  kept = agreed?.name else usual?.name
  expected =
    tensed.chunks_by(sentence => sentence).filter(run => run[0].name != kept and run.size >= 3)

  scene = sentences.map(sentence => sentence.text).join("")
  telling = told(scene, Settings { ..usual_settings(), tense: agreed })
  expect telling.slips.all(slip => slip.is_agreed == (agreed is not none))
  expect telling.tense?.name == usual?.name
  expect telling.slips.map(slip => slip.sentence_count) == expected.map(run => run.size)
}

// ---- Person ----

const i = "I ran. "
const she = "She sat. "

test "a scene is in the first person if its narrator is about for most of it" {
  expect told(i + she.repeat(5)).person == :first
  expect told(she + she + i).person == :first
  expect told("{i}{she}{she}{she}".repeat(3)).person == :first
  expect told(she).person == :third
  expect told(she.repeat(8) + i).person == :third
  expect told(i + she.repeat(8)).person == :third
  expect told(`"I ran." Rain fell.`).person is none
}

test "three sentences in the first person are a slip, and scattered ones aren't" {
  expect cited(she.repeat(4) + i.repeat(3)) == ["I I I"]
  expect cited(she + she + i.repeat(3) + she + she) == ["I I I"]
  expect cited(she.repeat(8) + i + she + i + she + she + "Rain hit me. " + she) == ["I I me"]
  expect cited(she.repeat(8) + i + i).is_empty()
  expect cited(she.repeat(20) + (i + she.repeat(3)).repeat(3)).is_empty()
}

test "a narrator may watch and listen to other people" {
  expect cited(i.repeat(9) + she.repeat(5) + i).is_empty()
  expect cited(i + `"Yes," she said. "No," said Al. `.repeat(9)).is_empty()
}

test "a narrator is lost after six sentences, or three that go inside another's head" {
  expect cited(i.repeat(9) + she.repeat(6) + i) == ["She She She She She She"]
  expect cited(i.repeat(9) + she + "She wondered why. " + she) == ["She She wondered She"]
}

test "one passage can slip in both tense and person" {
  expect cited(four_past + she + she + "I sit. I eat. I nod.") == ["sit eat nod", "I I I"]
}

table About  | text: Str             | cited: Str {
  narrator   | "I ran. "             | "I"
  somebody   | "She sat. "           | "She"
  inner_life | "Mara wondered why. " | "Mara wondered"
  tag        | "\"I am,\" he said. " | "he"
  thing      | "The rain fell. "     | ""
}

// A plain model of the rules for person in NOTES.md. It looks around each sentence in turn.
fn is_narrator_away(story: [About], at: Size, length: Int) -> Bool {
  if story[at] is :narrator { return false }
  var from = at, to = at
  while from > 0 and story[from - 1] is not :narrator { from -= 1 }
  while to < story.size and story[to] is not :narrator { to += 1 }

  count = story[from..to].count(about => about is :somebody | :inner_life)
  count >= if story[from..to].has(:inner_life) { length } else { 2 * length }
}

fn model_person(story: [About]) -> Person? {
  people = story.filter(about => about is not :thing)
  if people.is_empty() { return none }

  is_outside = List.filled_by(people.size, at => {
    not people[..at + 1].has(:narrator) or not people[at..].has(:narrator)
  })

  is_framed = is_outside[0] and (is_outside.count(it => it) >= 3 or not people.has(:narrator))
  is_away = List.filled_by(people.size, at => {
    (is_framed and is_outside[at]) or is_narrator_away(people, at, 3)
  })

  surplus = is_away.sum(it => if it { -1 } else { 1 })
  is_first = if surplus == 0 { not is_away[0] } else { surplus > 0 }
  if is_first { :first } else { :third }
}

// Returns the sentences of each slip.
fn model_slips(story: [About], usual: Person, length: Int) -> List<List<About>> {
  var slips: List<List<About>> = [[]]
  for at, about in story {
    recent = story[..at + 1].filter(it => it is not :thing).last_items(3)
    if usual is :first {
      if about is :narrator { slips.push([]) }
      if about is :somebody | :inner_life and is_narrator_away(story, at, length) {
        slips[slips.size - 1].push(about)
      }
    } else {
      if recent.size == 3 and not recent.has(:narrator) { slips.push([]) }
      if about is :narrator { slips[slips.size - 1].push(about) }
    }
  }

  slips.filter(slip => slip.size >= length)
}

type Few = Int where 1 <= it <= 4

fn expect_model(story: [About], sustained: Few, agreed: Person? = none) {
  scene = story.map(about => about.text).join("")
  text = scene.char_list()
  telling = told(scene, Settings { ..usual_settings(), sustained, person: agreed })
  expect telling.person == model_person(story)
  expect telling.slips.all(slip => slip.is_agreed == (agreed is not none))

  usual = agreed else model_person(story) else :third
  departure = Departure.into_person(if usual is :first { :third } else { :first })
  expected = model_slips(story, usual, sustained)
    .map(slip => (departure, slip.size, slip.map(about => about.cited).join(" ")))
  expect expected == telling.slips.map(slip => {
    (slip.departure, slip.sentence_count, slip.clues.map(clue => clue.text_in(text)).join(" "))
  })
}

test "a scene's person and its slips match a plain model" (
  passages: List<(About, Few)>,
  sustained: Few,
) {
  story = passages.flat_map(((about, count)) => List.filled(count, about))
  expect_model(story, sustained)
  for agreed in Person.all { expect_model(story, sustained, agreed) }
}

// Ties and frames need exact counts, which drawn stories seldom have.
test "person and its slips match the plain model in every short scene about two people" {
  for size in 0..=9 {
    for choices in 0..2.pow(size) {
      story = List.filled_by(size, at => {
        if choices / 2.pow(at) % 2 == 0 { About.narrator } else { About.inner_life }
      })

      expect_model(story, sustained: 2)
    }
  }
}

// ---- Passages under notes ----

test "a sentence belongs where its first word is" {
  settings = Settings { ..strict_settings(), tense: :past }
  expect told("She slowly\n<!-- slips: present -->\nruns.", settings).slips.size == 1
  expect told("\"Go,\"\n<!-- slips: present -->\nshe says.", settings).slips.is_empty()
  expect told("<!-- slips: present -->\nShe slowly\n<!-- slips: end -->\nruns.", settings).slips
    .is_empty()
}

// Each sentence of these shows both a tense and whom it's about.
table Told    | text: Str {
  i_past      | "I ran. "
  i_present   | "I run. "
  she_past    | "She wondered why. "
  she_present | "She sits. "
  neither     | "Night. "
}

// A note and the sentences after it. It's `end` if it names nothing.
data Stretch { terms: notes.Terms, sentences: Tolds }

type Tolds = List<(Told, Few)> where it.size <= 3

type Stretches = List<Stretch> where it.size <= 6

fn Stretch.note(self) -> Text {
  tense = @terms.tense.map(choice => if choice is :only(it) { it.name } else { "any tense" })
  person = @terms.person.map(choice => if choice is :only(it) { it.name } else { "any person" })
  parts = [tense, person].filter_map(part => part)
  "<!-- slips: {if parts.is_empty() { "end" } else { parts.join(", ") }} -->\n"
}

// Returns the stretches' text without any notes. What isn't kept is blanked, so that positions
// stay.
fn unnoted(stretches: [Stretch], is_kept: fn(Int) -> Bool) -> Text {
  var text = ""
  for index, stretch in stretches {
    prose = stretch.prose()
    text.add(if is_kept(index) { prose } else { " ".repeat(prose.size - 2) + "\n\n" })
  }

  text
}

fn Stretch.prose(self) -> Text {
  @sentences.map(((sentence, count)) => sentence.text.repeat(count)).join("") + "\n\n"
}

fn Telling.slips_of_tense(self) -> List<Slip> {
  @slips.filter(slip => slip.departure is :into_tense(_))
}

fn Telling.slips_of_person(self) -> List<Slip> {
  @slips.filter(slip => slip.departure is :into_person(_))
}

test "passages and the rest are judged as scenes without notes would be" (
  first: Tolds,
  later: Stretches,
  agreed: (Tense?, Person?),
  sustained: Few,
) {
  settings = Settings { ..usual_settings(), tense: agreed.0, person: agreed.1, sustained }
  all = [Stretch { terms: notes.Terms {}, sentences: first }] + later
  noted = told(all[0].prose() + later.map(it => it.note() + it.prose()).join(""), settings)

  whole = told(unnoted(all, _ => true), settings)
  for_tense = told(unnoted(all, at => all[at].terms.tense is none), settings)
  for_person = told(unnoted(all, at => all[at].terms.person is none), settings)
  expect noted.tense == (for_tense.tense else whole.tense)
  expect noted.person == (for_person.person else whole.person)

  var tense_slips = for_tense.slips_of_tense(), person_slips = for_person.slips_of_person()
  for index, stretch in all {
    alone = unnoted(all, at => at == index)
    if stretch.terms.tense is some(:only(tense)) {
      tense_slips += told(alone, Settings { ..settings, tense }).slips_of_tense()
    }

    if stretch.terms.person is some(:only(person)) {
      person_slips += told(alone, Settings { ..settings, person }).slips_of_person()
    }
  }

  expect noted.slips.sorted_by(slip => slip.clues[0].from)
    == (tense_slips + person_slips).sorted_by(slip => slip.clues[0].from)
}
