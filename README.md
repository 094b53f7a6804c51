# Slips in the Telling

When the members of a writing circle take turns on a story, each tends to slide into their own habits of
narration. `slips` is a command that reads their chapters and points out where that has happened. It
reports passages that drift out of their scene's tense or person, and quotation marks that are broken,
with the words that gave each away.

It judges only the narration, so your characters may speak, and think in italics, in any tense they
like. It reads English, and goes by word lists and word order, so take a finding as a prompt to reread.

## Checking your circle's chapters

Build the program from the top of this project. These commands also put it on your PATH as `slips`, until
you close the terminal, and take you to the sample chapters.

    stet build
    cp tmp/main tmp/slips
    export PATH="$PWD/tmp:$PATH"
    cd examples

Then give it a chapter, as plain text or Markdown in UTF-8.

    $ slips ferry.md
    ferry.md:3:1: scene 1: past tense, not first person
    ferry.md:10:5: tense: 3 sentences in the present tense, in a scene told in the past
        steps (10:5), tilts (10:28), scatter (11:1)
    ferry.md:13:32: quote: this quotation is never closed
        "Is it far? she asked.
    ferry.md:19:1: scene 2: present tense, first person
    ferry.md:22:1: person: 3 sentences without the narrator, in a scene told in the first person
        Mara (22:1), wonders (22:6), She (22:35), She (22:57), feels (22:61)

Each scene gets a line that says how it's told, and its findings follow. A finding begins with its file,
line and column, and has its evidence below it. Here the first scene is in the past, but steps, tilts and
scatter put three of its sentences in the present.

You can name any number of chapters. If your circle has agreed on a tense or a person, say so, and every
chapter is held to that.

    $ slips --tense past --person third comments.md flashback.md
    comments.md:1:1: scene 1: past tense, not first person
    comments.md:5:13: quote: this quotation is never closed
        "Is it far? she asked.
    flashback.md:1:1: scene 1: present tense, first person
    flashback.md:1:1: person: 6 sentences in the first person, where the third was agreed
        I (1:1), I (1:15), I (5:1), I (5:33), I (5:52), I (9:1)
    flashback.md:1:3: tense: 3 sentences in the present tense, where the past was agreed
        wake (1:3), fill (1:17), pour (9:3)

A deliberate change, such as a flashback, is reported like any other unless you
[mark it with a note](#saying-how-the-story-is-meant-to-be-told).

## What is proved, and what is only tested

Some of what the program does is proved, which means that it holds for every chapter whose check finishes.

- Every character of a chapter is speech, thought or narration, and only one of them.
- A word that was read as speech or thought is never cited for a slip.
- An edit, such as a forgotten quotation mark, changes nothing that's found in another scene, as long as an
  untouched scene break lies between them.
- Given what each sentence shows, a scene's tense and person follow the rules. Every sustained departure
  is found, and nothing else is called a slip.

The proofs take the program's own reading of a chapter as given. **That reading is only tested, and can be
wrong.** It decides which lines are scene breaks, where paragraphs and sentences begin, where most speeches
and thoughts end, which words are verbs, whom a sentence is about and whether it's a tag. So a speech
that's misread can still be cited as a slip. Printing the findings is only tested too, apart from the
counting of lines and columns.

The rest of this page has the finer points, including [the known misreadings](#what-it-misreads) and
[the proofs in detail](#the-proofs-in-detail).

## Options and exit codes

| Option | What it does |
|-|-|
| `--tense past`, `--tense present` | Finds slips against this tense, whatever a scene's own is. |
| `--person first`, `--person third` | Does the same for its person. Third means not first, so it includes the second. |
| `--sustained N` | Reports a departure of N sentences or more. The default is 3. |
| `--verbs FILE` | Adds a list of verb forms to the built-in one. It can be repeated. |
| `--voices` | Lists every passage with its voice, in place of the findings. |

Use `--voices` to see how a puzzling passage was read. A chapter that's named `-` is standard input.

    $ echo '*Too late.* "Wait," she said.' | slips --voices -
    -:1:1: thought: [*Too late.*]
    -:1:12: narration: [ ]
    -:1:13: speech: ["Wait,"]
    -:1:20: narration: [ she said.\n]

A list of verbs looks like this. The built-in one is verbs/english.txt.

    # Regular verbs need only their base form.
    teleport, hex
    # Others have four: base, -s form, past and past participle.
    smite smites smote smitten/smote

The exit code is 0 if nothing was found, 1 if something was, and 2 if a file or an option couldn't be read,
or the report couldn't be written. If the report goes to a pipe that closes early, as with `| head`,
SIGPIPE stops the program quietly, and the shell gives exit code 141.

## Saying how the story is meant to be told

`--tense` and `--person` say what's agreed for every chapter, and either may be given alone. A scene's
line still gives what's inferred. A deliberate change, such as a flashback or a letter, is marked by a
note on a line of its own.

    $ cat flashback.md
    I wake early. I fill the kettle.

    <!-- slips: past -->

    I crossed the yard that winter. I opened the gate. I waited. Nobody came.

    <!-- slips: end -->

    I pour the tea.
    $ slips --tense present --person first flashback.md
    flashback.md:1:1: scene 1: present tense, first person
    $ slips --tense past flashback.md
    flashback.md:1:1: scene 1: present tense, first person
    flashback.md:1:3: tense: 3 sentences in the present tense, where the past was agreed
        wake (1:3), fill (1:17), pour (9:3)

A note is any line that begins with `<!--` and then `slips:`, after any space or block-quote markers.
It holds `end`, or a tense (`past`, `present`, `any tense`), or a person (`first`, `third`,
`any person`), or one of each with a comma between. Then `-->` ends the line. Case and space around
these parts don't matter.

- **Its passage** runs to the next readable note or the end of its scene. `end` begins none. A sentence
  belongs where its first word is.
- **In what the note names,** the passage is judged by itself, against the note. That outranks the
  options, and needs none. `any tense` and `any person` give no slips of that kind. The rest of the
  scene is inferred and judged as if the passage weren't there. If the rest shows no tense, or no
  person, the scene's line gives that of all its sentences.
- **In all else,** the passage is an ordinary part of its scene. Its names count for the whole scene,
  and its broken quotations are reported.
- **The note's line** is narration, even inside a speech, but is never checked. Paragraphs, speech and
  thought are read as if it weren't there.
- **A mistaken note** is a finding, even in a scene that has no prose. One with any other content
  "can't be read", and begins and ends nothing. One whose passage has no prose, or an `end` with no
  passage open, "has no passage".

## Leaving comments

A comment begins at `<!--` and ends at the next `-->`. It may be anywhere in a line, even inside a speech
or italics, and may run over several lines and paragraphs. The chapter is read as if it weren't there.

    $ cat comments.md
    Mara crossed the yard.

    <!-- I think this is slow. I hate it. I want "more -->

    She waited. "Is it <!-- too blunt? -->far? she asked.
    $ slips comments.md
    comments.md:1:1: scene 1: past tense, not first person
    comments.md:5:13: quote: this quotation is never closed
        "Is it far? she asked.

- **A line is a scene break** just if it would be one without the comments that begin and end in it, as
  `* * * <!-- POV switch -->` is.
- **A comment can't cross a scene break.** Breaks are found first, with any longer comments still in. A
  `<!--` that isn't closed in its own scene is ordinary text, and isn't reported.
- **A line** that's left with only space or block-quote markers is left out too. So a scene with only
  comments isn't listed or numbered, and a passage with only comments has no prose.
- **Lines and columns** still count comments, but the text that's cited leaves them out.
- **With `--voices`,** a comment is narration, even inside a speech, and so is a line that's left out
  for it.
- **A `slips:` note** isn't a comment. It works even between a comment's ends, and doesn't end it.

## How it reads a chapter

- **A scene** ends with its file, or at a heading (`# Title`, `Chapter 3`, `Epilogue: Home`) or a row
  of ornaments (`***`, `* * *`, `---`, `#`, `✦`). Any ornament may have a backslash before it
  (`\* \* \*`), a heading may be wholly in bold (`**Chapter 3**`, `__Epilogue__`), and any break may
  be between `<center>` and `</center>`. A title may follow its number after just a space
  (`Chapter 2 The Ferry`), if its first word begins with a capital or a digit, and so does every other
  apart from a, an, the, and, or, of, in, on, at, to, for, with, from and by. Its punctuation doesn't
  matter.
- **Speech** is in double or single quotation marks, straight or curly. A speech that spans
  paragraphs opens each of them with a mark, and closes only the last. It may begin with a clipped word
  (`'Course`), and a quoted phrase may begin with a word such as all or old (`'all right,'`).
  Inside a speech, double and single marks may alternate to any depth, provided that every inner
  quotation closes in its paragraph.
- **A block quote** has its quotation marks read as they would be without each `>`, and one space
  after it, that begins a line. So a line with only those is blank. Columns still count them. Its
  narration is checked, and none of its lines is a scene break.
- **Thought** is in italics: `*so*`, `_so_`, `<i>so</i>` or `<em>so</em>`. Three stars after a letter
  (`f***`) don't end a thought that opened with one, if a later star in the paragraph is left to close
  it. They do if they also close bold (`*I want **out***`).
- **Narration** is all the rest, whether it's plain or bold. Any quotation mark or apostrophe may have
  a backslash before it (`didn\'t`).
- **A sentence** doesn't end at a full stop between two digits (`10.30`), or at one before a name, after
  an initial or one of these: Mr., Mrs., Ms., Dr., St., Prof., Rev., Capt., Col., Gen., Lt., Sgt., Det.,
  Insp., Supt., Maj., Cpl., Pvt., Mt., Jr., Sr. and vs.
- **A speech tag** isn't a sign that a first-person narrator has left. It's a sentence that has a verb
  of speaking anywhere, and comes straight after a speech or leads into one with a comma or a colon. One
  that shows the narrator or goes inside a head counts like any other sentence. Only these verbs count,
  in either tense:
  - say, ask, reply, answer, retort, whisper, shout, mutter, murmur, cry, call, snap and yell
  - add, insist, explain, continue, agree, admit, repeat, suggest, demand, offer and remark, which
    have no bearing on which marks are reported
- **A name** begins with a capital, but so does every sentence. So at the start of one, a word that
  ends in s (James) or is also a verb (Mark) is a name if its own scene's narration has it at least
  twice, and always with a capital. A possessive ("Agnes's") is one of those uses. Speech, thought,
  headings and other scenes count neither way. Words such as There, Nothing and Silence aren't names.

NOTES.md has the finer rules.

## What it misreads

These are the known cases, grouped by what you see. Where there's a way round, it's given.

### A sound quotation is reported as broken

| If you write | The way round |
|-|-|
| `'I love Paris' ran the slogan`, `He said, 'Let us begin'.` or `'hello', 'thanks' and 'goodbye'`, where the closing mark could be an apostrophe | Put a comma or a stop inside the mark, or use double marks. |
| `the U.S.' fault`, `A.J.'ll` or `O.K.'ed` | Write `U.S.'s`, or use a curly `’` inside the word. |
| `a 3½" disk` | Write `3½″`. |
| A quoted number or clipped word straight after a word, as in `It read '24 hours.'` or `She shouted 'Ow!'` | Put a comma before it. |
| `She said nothing.` or `Nobody answered.` after a speech that spans paragraphs, which is taken for a new speaker | Begin a new paragraph. |
| `said Sherlock Holmes`, `said Inspector Holmes` or `said Prof. Holmes` in one paragraph of a speech, and `said Holmes` in the next | Name him the same way in both. |
| A speech that spans paragraphs and reports another, as in `"I asked. No, he said. So I left.` | Give the inner speech its own marks. |
| A speech in verse or with a line for each sentence, in a scene with few blank lines, or a quoted letter that's indented | Put blank lines between paragraphs, and indent nothing. |
| A comment and a space at the start of a line, inside a wrapped speech | Leave out the space. |

### A forgotten mark isn't reported

| If you write | It's missed because |
|-|-|
| `"Go home.` and then `"No."` as the next paragraph, with no tags | That's just how one speech spans paragraphs. |
| `'Go. It was 'magic.'` | 'magic could be dialect. Use double marks for the inner quotation. |
| `He took 'is hat,' she said.` | 'is could open the quotation. Write `’is`. |

### Speech, thought or a comment is checked as narration

| If you write | Then |
|-|-|
| `'Nothin' happens`, `'Mr Jones' dog` or `12"` in a speech that spans paragraphs | The speech ends at that mark. Use double marks, `Jones's` or `12″`. |
| `'Till then', he said` | It's all narration. Put the comma inside the mark. |
| Italics that begin against a letter inside a thought, as in `*It is im*possible*. I hate it.*` | The thought ends early. |
| `&quot;`, `&ldquo;` or `<i class="…">` | They aren't recognized as marks or italics. |
| A thought with no italics that ends `, she told herself`, `, thought Mara` or `, she thought bitterly` | Its "I" counts as the narrator. |
| A comment around text that already has one | It ends at the inner `-->`. A note inside it also goes on working. |
| A line such as `--` or `# TODO` inside a comment | That's a scene break, so the whole comment is prose. |

### Narration goes unchecked

| If you write | Then |
|-|-|
| A comment whose `-->` is forgotten | It hides everything up to the end of the scene's next comment. |
| Italics whose closing `*` is forgotten | They hide every paragraph up to a later stray star, such as that in `terms*` or `"F*** off."` |
| `*Oh s****`, `*Mary Rose*s`, `*Wait—*she turns` or a blank such as `___` | The italics aren't closed, so the rest of the paragraph is thought. |
| Narration that begins with `'Twas`, just before a paragraph that opens with single-marked dialogue | It's speech to the end of its paragraph. Write `’Twas`. |
| A line that looks like a heading, such as `Chapter 3. It was the worst.` or `Part one-upmanship, part spite`, or that a forgotten mark leaves so, such as `Part Two: home," she read.` or `Part Two Is Over."` | It also ends the scene, so later scenes are renumbered. Begin it with another word. |

### Scenes are joined, or there's one too many

- **Some breaks go unseen,** so a change of tense across one is reported, and a forgotten mark can reach
  past it. They include a bare `2` or `II`, `Book Two`, `chapter 2`, `Chapter 2, Home`,
  `Chapter 2 (continued)`, `oOo`, `xxx`, `. . .`, `♥♥♥`, `<h2>` and a form feed. Use `* * *` or `# Title`.
- **So does any break** in a file whose lines end with just a carriage return, and a heading that follows
  a byte-order mark in files that were joined by `cat`. Name each file by itself.
- **YAML front matter,** or a title that's underlined with `===`, is listed as a scene.

### A sentence shows the wrong tense, or none

| If you write | Then |
|-|-|
| `A single shot rings out.` or `The street lights outside flickered.` | A noun is taken for the verb, which gives the wrong tense. |
| A block quote that wraps inside a sentence, as in `> He` and then `> walks` | The `>` is taken for punctuation there, so the tense can be lost or wrong. |
| `She *really* walks.`, `The men walk in.` or `Tom and Ann wait.` | It shows no tense. |
| `Mr Brown walks in.`, in a scene that names him only once | It shows no tense. |
| `Cmdr. Hale`, or `She knows *that* Tom is late` | An unlisted abbreviation, or italics, ends the sentence before a capital. So one counts as several. |
| A draft that's all in lower case | Each paragraph is one sentence, so a slip inside it is missed. |
| `smite, smites, smote, smitten` or `teleport hex smite zap` in a list of verbs | It's accepted, as four regular verbs or as one verb's four forms. |

### A scene is given the wrong person

| If you write | Then |
|-|-|
| "The boy" or "they" | They aren't taken for people. A scene about them has `person unknown`, or is in the first person if it has any "I". |
| James only once in a scene, or Mark in one that also has "a mark" | The name isn't recognized at the start of a sentence. |
| A Dawn or Brown who only ever begins sentences | The name isn't recognized. Use it once inside a sentence, or in a tag such as `"Go," Dawn said.` |
| "Lightning flashed. Glass broke.", or "Doors slammed. Doors opened." | Such things are taken for people, so a long run can take a scene out of the first person. "Doors slam" then shows no tense either. Write "The lightning". |
| `Tom felt in his pocket` or `Tom wished everyone goodnight` | It counts as going inside his head, so a first-person scene loses its narrator sooner. |
| A short scene that opens with three tags before its first "I" | It can be called not first person. |
| `Mr. I. Jones`, "Henry I" or "their mine" | It counts as the narrator. |

## The proofs in detail

Like the summary above, these hold for any chapter whose check finishes, and take the program's reading
of it as given.

- **Voices.** Every line is in exactly one scene, and every character of a scene is in exactly one
  passage of speech, thought or narration. All of a scene's text is read, apart from its heading, notes,
  comments and white space, and any `>` that marks a block quote or is left out with a comment.
  *Only tested:* that a block quote doesn't change how marks are read.
- **Speech.** Here a letter is one from A to Z.
  - No double mark in a paragraph is overlooked, and an apostrophe between two letters is never taken
    for a quotation mark.
  - A double mark between a space and a letter opens a quotation, unless it curls the wrong way. What
    follows is speech at least as far as the next possible mark, or the end of the paragraph.
  - Plain dialogue is read exactly, and no mark in it is reported. A scene is plain if each quotation
    opens in that way, and closes in the same paragraph with `"` or `”` between `.`, `,`, `!` or `?` and
    a space. It has no other double marks, and every apostrophe comes straight after a letter.
  - A speech is reported if no later mark of its kind in the scene could close or continue it.
  - It's checked on every call that taking 'Twas for the start of a long speech gets no more marks
    reported.
  - *Only tested:* that a forgotten mark is reported when more speech follows it, and which kind of
    fault it is. So are all other apostrophes and marks, such as those in 'Course, 'all and 12", and
    speeches that are in single marks, span paragraphs or have quotations inside them.
- **Thought.** Each thought begins at a `*`, `_` or `<`, and ends at a `*`, `_` or `>` or with a
  paragraph. Outside speech, a lone `*` or `_` between a space and a letter from A to Z always begins
  or continues one. *Only tested:* `<i>`, `<em>` and `***`, that bold isn't thought, which marker
  ends a thought, and that italics which open in a speech end with it.
- **Speech and thought are ignored.** Every word that's cited for a slip was read as narration.
  Rewording a speech or a thought changes no tense, person or slip, provided that it, the paragraphs
  and the other voices begin and end where they did. *Only tested:* any other rewording. NOTES.md has
  cases where that does matter.
- **Tense.**
  - A scene's tense is that of most of its sentences, and a tie goes to the first that has one.
    Passages whose notes name a tense are left out, unless the rest shows none.
  - Each of those passages is held to its note. The rest is held to `--tense`, or else to the scene's
    tense.
  - The slips are just the runs of `--sustained` or more sentences in the wrong tense, with none in the
    right one between them. Each counts just those sentences, and has their verbs to cite.
  - No sentence is cited for tense if it's in the agreed one, or under `any tense`.
  - *Only tested:* that no slip is reported twice.
- **Person.** A scene's person follows the rules in NOTES.md, with passages left out as for tense. So
  it's never the first if no sentence that counts is about the narrator, and always is if most of those
  about people show the narrator. Its slips of person are just the sustained departures from a note,
  `--person` or the scene's person, as for tense.
- **Notes.** A note's line is narration. Adding or removing notes changes none of a scene's paragraphs
  or broken marks, and no other line's voice. A sentence is under the last readable note before its
  first word. *Only tested:* which lines are notes, that none is a scene break, what each one holds,
  and which are mistaken.
- **Comments.** Each comment runs from a `<!--` to the next `-->` in its scene, not counting notes, and
  none is overlooked. Each is left out and is narration, and nothing goes with it but space and `>`. A
  scene's voices, broken marks, tense, person and slips then depend only on the text that's left, its
  notes and whether it has a heading. *Only tested:* which lines go with their comments, that one
  within a line makes or unmakes no break, that rewording a comment leaves the same text with the notes
  in the same places, and that a chapter with none gets the same report as it always did.
- **Names.** The count behind the rule for James and Mark is exact: it picks out just the words that a
  scene's narration has twice or more, always with a capital. *Only tested:* finding the words,
  recognizing a possessive, treating such a word as a name, and that he then gives Tom's findings.
- **Other scenes.** An edit changes nothing that's found in another scene, if an untouched break lies
  between them. All that a scene's report takes from the rest of the chapter is its number and the line
  that it starts on. *Only tested:* that those two change nothing but the numbers that are printed.
- **Places.** Each broken quotation is placed at a quotation mark or an apostrophe, and each slip has a
  word to cite for every sentence that it counts. A line and column are counted correctly from the line
  endings, notes and comments in their scene. *Only tested:* a mistaken note's place, and that each
  finding is printed with its own place and words, which tests look up in the chapter.

Reading the options and files is only tested too, as are the exit codes, and that no text crashes the
program or makes it slow. The tests use examples, stories drawn a word at a time, and a book of 700,000
words. The rules for person are also compared with a plain model.

## Finding your way in the code

Start at `check.scene` in src/check.stet, which takes one scene through these steps.

| The step | Its modules in src/ |
|-|-|
| Leave out notes and comments, and find the paragraphs. | notes, comments, block_quotes, paragraphs |
| Find the quotation marks, and pair them into speech. | marks, nesting, attributions, quotes |
| Find the thoughts, and give each character a voice. | italics, voices |
| Read the narration's words, and see what each sentence shows. | narration, tags, tense, subjects |
| Infer the tense and person, and find the slips. | drift, person, runs |

Before that, scenes.stet divides the chapter, and afterwards report.stet words the findings. The terms
that the claims use are in src/rules/, and the longer proofs are in src/proofs/. To check a change, run
`stet prove --thorough` and then `stet test --thorough --scripts`.
