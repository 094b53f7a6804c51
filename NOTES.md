# Notes

## Rules that must always hold
1. Every character of my chapter is speech, thought or narration, and only one of them.
2. What my characters say, or think in italics, has no bearing on a scene's tense, person or slips.
   There are two exceptions.
   - Paragraphs and scenes are found first. So a speech's line breaks count toward its scene's layout,
     and a line of it that reads `Chapter 3` or `---` is a break.
   - A quotation in italics is a speech that can have a tag if the italics hold nothing else
     (`*"Go,"* Tom added`), and that's judged by their size. So `*Oh "no" ok.*`, which has just as much
     on each side as `<em>` and `</em>`, passes for one.
3. Neither a quotation mark that I forget nor a note changes what's reported about any other scene,
   however the breaks between them are spelled, though a note moves later line numbers. The exception
   is a line that the forgotten mark leaves looking like a heading.
4. An apostrophe, or a speech that runs over several paragraphs, isn't called a broken quotation. The
   exception is a paragraph whose tags say that its speech has ended: the open text has a sentence
   ending like ", she said.", its tag and the next paragraph's name different speakers, or the second
   says "replied".
5. A scene's tense is the one that most of its sentences are in, leaving out passages whose notes name
   a tense, unless the rest shows none. Only a sustained departure is reported: from the tense that's
   agreed by option or note, or else from the scene's. Where one is agreed, a sustained passage in the
   other is always reported, and a sentence in the agreed one is never cited for tense.
6. Every finding points to words that are really there, at the line and column that it gives. They're
   cited without any comment that's inside them.
7. If my scene's narration names a character twice or more, always with a capital, I get the same
   findings whether he's James, Mark or Tom. The exception is a Dawn or Brown who only ever begins
   sentences, and is never between a speech and a verb of speaking.
8. Putting a passage of prose in a block quote doesn't change which of its quotation marks are
   reported.
9. Adding or removing a note never changes which quotation marks are reported, or the voice of any
   other line.
10. The wording of a comment has no bearing on a scene's tense, person or findings, apart from their
    lines and columns, and adding one that begins and ends in a line never makes or unmakes a scene
    break. There are two exceptions.
    - A comment that runs over several lines is no comment if one of them is a scene break.
    - A comment before a note unmakes the note, which is then only a comment too. So
      `<!-- slips: past --> ***` is a note's line and no break, but after a comment it's a break.

## Other rules
- A heading is narration, but is never checked. A scene with no prose isn't listed or numbered.
- A bold heading may be in several pieces (`**Chapter 2:** **Home**`), or have space inside its
  markers. A line in italics is thought and not a heading, even if it's also bold (`***Chapter 2***`).
- In a title that follows just a space, a dash separates words and a hyphen doesn't (`Half-open`).
  `<center>` may be in either case, and has to be on the break's own line.
- Each line of a scene is a paragraph, unless at least a fifth of its line breaks are blank lines or
  fall inside a sentence. Then blank lines and indents separate paragraphs.
- An indented `>` is ordinary punctuation. A line with only a block quote's markers is blank for
  thoughts and sentences too. A scene that opens with a block quote is placed at its first `>`, and
  the text that's cited for a quotation keeps any `>` inside it.
- Quotation marks are part of their speech, and italic markers of their thought. Anything in
  quotation marks is speech, even a title or inside italics. Any other italics are thought, even
  emphasis. Bold is neither. « » and dialogue dashes aren't recognized.
- An unclosed quotation is speech up to the next opening mark of its kind, or the end of its
  paragraph. An unopened one reaches back to the last speech, or the start of its paragraph.
- Also reported are a curly mark that faces the wrong way, a double mark closed by a single one or
  the reverse, and a speech whose later paragraphs don't open with a mark. Straight and curly marks
  may be mixed.
- Italics that are never closed are thought to the end of their paragraph, and aren't reported.
  Italics that open inside a speech end with it, so a stray star there ("Oh, *@#!") hides nothing.
  A marker in a speech closes italics from outside it only if it couldn't open any (`*"Go*," he said`).
  One inside a word closes those that opened with the word (`*un*happy`). Both give way to a surer
  closing marker later on (`*F*ck it.*`), though the first only within its paragraph.
- The star that's left to close a thought after `f***` has to be outside speech, and not close other
  italics. It may be the end of a later starred-out word.
- A straight or opening mark before a word is an apostrophe if that's a number or a known clipped
  word ('em, 'tis). Before another word of dialect in narration, it has to be typed as ’. Inside a
  speech it needn't be, if it's in lower case and follows another word. So one forgotten mark is
  missed in `'Go. It was 'magic.'`.
- Such a mark opens a speech if it doesn't follow a word, and a sure closing mark follows in its
  paragraph before any sure opening one. Of several, the first opens.
- At the start of a sentence, it also opens one if, read as an ordinary opening mark, it begins a
  speech that spans paragraphs and ends soundly. After a comma or a dash, that takes a capital
  (`He said, 'Course`). No speech ends soundly at a mark that faces the wrong way, is in the middle of
  another quotation, or could be a possessive in narration (`'Twas James' hat`). If reading marks so
  would get any more of them reported, it isn't done anywhere in that scene.
- After a word, such a mark before is, as, at, and, air, old, all, it, eat, arm or ear opens a
  quotation if a later single mark in its paragraph would otherwise be reported as never opened. Of
  several since the last quotation, the first opens. If there are none, it may reach back past
  quotations in double marks (`He said 'it was "so"'`). ’ before a word never opens, and nor does this
  mark if the later one can close a speech that an earlier paragraph left open.
- The mark in James' or 12" closes a speech only if no surer mark follows in its paragraph. Before a
  word that he could own, James' also needs all before it to look like a title (`'Jaws' opened`).
- A mark that could be an apostrophe may open or close an inner quotation. But if its opener could be
  dialect, and a quotation follows that after any punctuation, a possessive doesn't close it. So the
  first speech ends at the second in `"Get 'em. "Go," he said of the boys' dog.` A mark that faces
  the wrong way breaks a quotation that's three deep.
- A speech's next paragraph may begin on the next line, if its last one is a single line that ends with
  a stop, a colon, a semicolon or a dash.
- A prologue, epilogue or interlude may have a number, and a title after a colon or a dash.
- The full stop of an initial, or of a title such as Mr. or St., ends a sentence only before a word
  such as She or The. Initials with no space between them (A.I.) are one word.
- A sentence with no verb, with verbs in both tenses, or with only "could" or "would" has no tense.
  It neither adds to a slip nor ends one.
- If two tenses or persons tie, the scene is in the one that it opens with.
- A contraction ("James'd") is a use of a name, as a possessive is. A name that its scene has twice
  is singular anywhere in a sentence, except straight after "the" ("the Smiths walk"). Its possessive
  may be just an apostrophe ("James' hat").
- No word on the program's own lists is a name, even if it ends in s or is a verb ("This", "Fear",
  "Darkness"). Dawn, Day and common adjectives such as Long and Brown are names only if one of their
  two uses is inside a sentence ("Mr Brown"). Any other word that begins a sentence is a name even if
  it's used once, unless it ends in s or is a verb.
- A name is between a speech and its verb if only adverbs, "and" and other capitalized words come
  before the verb (`"Go," Dawn Lee softly said`).
- A tag follows its speech in the same paragraph, but may lead into one in the next. A sentence after a
  thought is a tag only if its first three words have say, ask, or a verb from README.md's first list in
  the past or with an s.
- After an article or a possessive, a word such as offer or remarks isn't a verb of speaking.
- "I" isn't the narrator straight after a few titles ("World War I"), and nor is "mine" after "a" or
  "the".
- "We", "my" and the like count as the first person, but a sentence that ends ", she thought" doesn't.
- The narrator may simply be watching. So a stretch lacks the narrator only if it has no "I" and twice
  the sustained length about other people, not counting speech tags, or just the sustained length if
  one sentence goes inside a head ("she wondered").
- A scene is in the first person unless most of its sentences about people are in stretches that
  lack the narrator. `--sustained` doesn't affect that. If it opens with other people, those before
  its first "I" and after its last lack the narrator too, provided there are three or more in all.
  Fewer count as first person, even when they settle a tie.
- A slip into the first person ends after three sentences about other people.
- A note may follow any mix of space and `>`, even an indented `>`. There may be any space between the
  words of `any tense`, but a comment with space before its colon (`slips :`) is only a comment. So is
  one that follows anything else in its line, even another comment. Nothing in a note's line is a
  comment.
- A note's line ending is narration too. The text that's cited for a quotation leaves out any note
  inside it.
- Speech and thought are prose, so a passage that has only those isn't a mistake. A passage with no
  prose is still open, so an `end` after it isn't a second mistake.
- A mistaken note is printed after its scene's line, even if it comes before the scene's first prose.
- A passage is judged by itself even if its note only repeats what's agreed. So under `--tense past`,
  two sentences in the present before `<!-- slips: past -->` and two after it aren't a sustained passage.
- A comment's `-->` can't share the dashes of its `<!--`, so `<!-->` only begins one.
- Each line is judged for a break by itself. So `*** <!-- Cut? -->` is one even after a `<!--` that was
  left open, and its `-->` doesn't end that.
- The text on both sides of a comment is joined just as it stands, even across lines. So
  `go<!-- -->es` is one word, a space after a comment that begins its line is an indent, and what follows
  a comment that began in a heading is more of that heading, to the end of its line.
- A line is left out for a comment if the rest is any mix of space and `>`, even an indented `>`.
- A slip cites its first eight words, and says how many more there are and where they end.
- Columns count Unicode characters from 1. A carriage return by itself doesn't end a line. A
  byte-order mark is dropped, and a file that isn't UTF-8 is refused. The other chapters are still
  checked.
- With `--voices`, broken marks, slips and mistaken notes don't affect the exit code.
