# Notes

## Rules that must always hold
README.md's "What it misreads" has the known cases where the program falls short of these.

1. Every character of my chapter is speech, thought or narration, and only one of them.
2. What my characters say, or think in italics, has no bearing on a scene's tense, person or slips.
   There are two exceptions.
   - Paragraphs and scenes are found first. So a speech's line breaks count toward its scene's layout,
     and a line of it that reads `Chapter 3` or `---` is a break.
   - A quotation in italics is a speech that can have a tag if the italics hold nothing else
     (`*"Go,"* Tom added`), and that's judged by their size. So `*Oh "no" ok.*`, which has just as much
     on each side as `<em>` and `</em>`, passes for one.
3. Neither a quotation mark that I forget nor a note changes what's reported about any other scene,
   however the breaks between them are spelled, though a note moves later line numbers. The exception
   is a line that the forgotten mark leaves looking like a heading.
4. An apostrophe, or a speech that runs over several paragraphs, isn't called a broken quotation. The
   exception is a paragraph whose tags say that its speech has ended: the open text has a sentence
   ending like ", she said.", its tag and the next paragraph's name different speakers, or the second
   says "replied".
5. A scene's tense is the one that most of its sentences are in, leaving out passages whose notes name
   a tense, unless the rest shows none. Only a sustained departure is reported: from the tense that's
   agreed by option or note, or else from the scene's. Where one is agreed, a sustained passage in the
   other is always reported, and a sentence in the agreed one is never cited for tense.
6. Every finding points to words that are really there, at the line and column that it gives. They're
   cited without any comment or note that's inside them.
7. If my scene's narration names a character twice or more, always with a capital, I get the same
   findings whether he's James, Mark or Tom. The exception is a Dawn or Brown who only ever begins
   sentences, and is never between a speech and a verb of speaking.
8. Putting a passage of prose in a block quote doesn't change which of its quotation marks are
   reported.
9. Adding or removing a note never changes which quotation marks are reported, or the voice of any
   other line.
10. The wording of a comment has no bearing on a scene's tense, person or findings, apart from their
    lines and columns, and adding one that begins and ends in a line never makes or unmakes a scene
    break. There are two exceptions.
    - A comment that runs over several lines is no comment if one of them is a scene break.
    - A comment before a note unmakes the note, which is then only a comment too. So
      `<!-- slips: past --> ***` is a note's line and no break, but after a comment it's a break.

## Other rules
These add to SPEC.md and README.md.

### Scenes and paragraphs
- A heading is narration, but is never checked. A scene with no prose isn't listed or numbered.
- A bold heading may be in several pieces (`**Chapter 2:** **Home**`), or have space inside its
  markers. A line in italics is thought and not a heading, even if it's also bold (`***Chapter 2***`).
- In a title that follows just a space, a dash separates words and a hyphen doesn't (`Half-open`).
  `<center>` may be in either case, and has to be on the break's own line.
- A prologue, epilogue or interlude may have a number, and a title after a colon or a dash.
- Each line of a scene is a paragraph, unless at least a fifth of its line breaks are blank lines or
  fall inside a sentence. Then blank lines and indents separate paragraphs.
- An indented `>` is ordinary punctuation, except that it may be in the line of a note, or in a line
  that's left out for a comment. A line with only a block quote's markers is blank for thoughts and
  sentences too.

### Speech
- Quotation marks are part of their speech, and straight and curly ones may be mixed. Anything in them
  is speech, even a title or inside italics. « » and dialogue dashes aren't recognized.
- A paragraph that's left open goes on as one speech if the next begins with a mark of its kind, unless
  the tags say otherwise (rule 4). That next paragraph may begin on the next line, if the last one is a
  single line that ends with a stop, a colon, a semicolon or a dash.
- An unclosed quotation is speech up to the next opening mark of its kind, or the end of its
  paragraph. An unopened one reaches back to the last speech, or the start of its paragraph.
- Also reported are a curly mark that faces the wrong way, a double mark closed by a single one or
  the reverse, and a speech whose later paragraphs don't open with a mark. A mark that faces the wrong
  way also breaks a quotation that's three deep.

### Marks that may be apostrophes
- A straight or opening mark before a word is an apostrophe if that's a number or a known clipped
  word ('em, 'tis). Before another word of dialect in narration, it has to be typed as ’. Inside a
  speech it needn't be, if it's in lower case and follows another word.
- Such a mark still opens a quotation in three cases, though ’ before a word never does.
  - It doesn't follow a word, and a sure closing mark follows in its paragraph before any sure opening
    one. Of several, the first opens.
  - It starts a sentence and, read as an ordinary opening mark, begins a speech that spans paragraphs
    and ends soundly. After a comma or a dash, that takes a capital (`He said, 'Course`). No speech
    ends soundly at a mark that faces the wrong way, is in the middle of another quotation, or could be
    a possessive in narration (`'Twas James' hat`). If reading marks so would get any more of them
    reported, it isn't done anywhere in that scene.
  - It's after a word and before is, as, at, and, air, old, all, it, eat, arm or ear, and a later single
    mark in its paragraph would otherwise be reported as never opened. Of several since the last
    quotation, the first opens. If there are none, it may reach back past quotations in double marks
    (`He said 'it was "so"'`). It doesn't open if the later mark can close a speech that an earlier
    paragraph left open.
- The mark in James' or 12" closes a speech only if no surer mark follows in its paragraph. Before a
  word that he could own, James' also needs all before it to look like a title (`'Jaws' opened`).
- A mark that could be an apostrophe may open or close an inner quotation. But if its opener could be
  dialect, and a quotation follows that after any punctuation, a possessive doesn't close it. So the
  first speech ends at the second in `"Get 'em. "Go," he said of the boys' dog.`

### Thought
- Italic markers are part of their thought. Any italics outside speech are thought, even emphasis.
- Italics that are never closed are thought to the end of their paragraph, and aren't reported. The
  exception is italics that open inside a speech, which end with it. So a stray star there
  ("Oh, *@#!") hides nothing.
- A marker in a speech closes italics from outside it only if it couldn't open any (`*"Go*," he said`).
  One inside a word closes those that opened with the word (`*un*happy`). Both give way to a surer
  closing marker later on (`*F*ck it.*`), though the first only within its paragraph.
- The star that's left to close a thought after `f***` has to be outside speech, and not close other
  italics. It may be the end of a later starred-out word.

### Sentences and names
- The full stop of an initial, or of a title such as Mr. or St., ends a sentence only before a word
  such as She or The. Initials with no space between them (A.I.) are one word.
- A sentence with no verb, with verbs in both tenses, or with only "could" or "would" has no tense.
  It neither adds to a slip nor ends one.
- A word that begins a sentence is a name even if it's used once, unless it ends in s, is a verb or is
  on the program's own lists. A listed word is never a name ("This", "Fear", "Darkness"), apart from
  Dawn, Day and common adjectives such as Long and Brown. Those are names if one of their two uses is
  inside a sentence ("Mr Brown"), or between a speech and its verb. Only adverbs, "and" and other
  capitalized words may then come before the verb (`"Go," Dawn Lee softly said`).
- A contraction ("James'd") is a use of a name, as a possessive is. A name that its scene has twice
  is singular anywhere in a sentence, except straight after "the" ("the Smiths walk"). Its possessive
  may be just an apostrophe ("James' hat").

### Person
- "I", "we", "my" and the like show the narrator. The exceptions are a sentence that ends
  ", she thought", "I" straight after a few titles ("World War I"), and "mine" after "a" or "the".
- A tag follows its speech in the same paragraph, but may lead into one in the next. A sentence after a
  thought is a tag only if its first three words have say, ask, or a verb from README.md's first list in
  the past or with an s. After an article or a possessive, a word such as offer or remarks isn't a verb
  of speaking.
- The narrator may simply be watching. So a stretch lacks the narrator only if it has no "I" and twice
  the sustained length about other people, not counting speech tags, or just the sustained length if
  one sentence goes inside a head ("she wondered").
- A scene is in the first person unless most of its sentences about people are in stretches that
  lack the narrator. Here the sustained length is always three, whatever `--sustained` says. If it opens
  with other people, those before its first "I" and after its last lack the narrator too, provided there
  are three or more in all. A tie goes to the way that the scene opens, except that fewer than those
  three count as first person even then.
- A slip into the first person ends after three sentences about other people.

### Notes and comments
- There may be any space between the words of `any tense`. A note that has space before its colon
  (`slips :`), or that follows anything but space and `>` in its line, is only a comment.
- The whole of a note's line is narration, with its line ending, and nothing in it is a comment.
- Speech and thought are prose, so a passage that has only those isn't a mistake. A passage with no
  prose is still open, so an `end` after it isn't a second mistake.
- A passage is judged by itself even if its note only repeats what's agreed. So under `--tense past`,
  two sentences in the present before `<!-- slips: past -->` and two after it aren't a sustained passage.
- A comment's `-->` can't share the dashes of its `<!--`, so `<!-->` only begins one.
- Each line is judged for a break by itself. So `*** <!-- Cut? -->` is one even after a `<!--` that was
  left open, and its `-->` doesn't end that.
- The text on both sides of a comment is joined just as it stands, even across lines. So
  `go<!-- -->es` is one word, a space after a comment that begins its line is an indent, and what follows
  a comment that began in a heading is more of that heading, to the end of its line.

### Files and the report
- A byte-order mark at the start of a file is dropped, and a file that isn't UTF-8 is refused. The other
  chapters are still checked.
- Columns count Unicode characters from 1. A carriage return by itself doesn't end a line.
- A scene that opens with a block quote is placed at its first `>`, and the text that's cited for a
  quotation keeps any `>` inside it.
- A mistaken note is printed after its scene's line, even if it comes before the scene's first prose.
- A slip cites its first eight words, and says how many more there are and where they end.
- With `--voices`, broken marks, slips and mistaken notes don't affect the exit code.
