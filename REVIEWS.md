# Reviews

## 2027-01-09, of 7d7068a

I read the code and the claims, and ran the built program on about 150 short chapters. They had
apostrophes, dialect, numbers, italics, headings, and comments that meet notes, breaks and each other.
I also tried bad options, a link, the same file twice, joined files and the program's own output.
These found nothing:

- 40,000 random jumbles. None crashed it, `--voices` gave back every character, and each finding was
  at its line and column.
- 500 patterns, each repeated 40,000 times. None took over 1.5 s. A book of 700,000 words takes 0.2 s
  and at most 105 MB, even as one scene or one line.
- 28 names in place of Tom, in 20 sentences (rule 7).

### Bugs, worst first

Each was run as `slips FILE`. PAST stands for this paragraph, and a blank line after it:
`She waited. She sat. She slept. She woke.`

1. **One sentence with two decimal numbers is reported as three.**

       PAST
       She leaves at 10.30 and she arrives at 11.15, so she waits.

   Right: no finding, as with `10:30` and `11:15`. It's one sentence, and only a sustained departure is
   reported (rule 5). Got: `3:5: tense: 3 sentences in the present tense`. One number is enough to make
   three of two sentences: `She walks in. It is 10.30 and the shop has shut.` And
   `I paid $4.50 and I got $5.50 back, so I left.` gets `person: 3 sentences in the first person`.

   So it is with these two, which each get `tense: 3 sentences`:

       She knows *that* Tom is late and she knows *why* Ann is cross.
       Det. Hale walks in, Insp. Cole follows and Maj. Reed waits.

2. **A speech's words are cited as slips if it has `Nothin'` with a capital, and spans paragraphs.**

       PAST
       'Nothin' happens here. I sit. I wait. I go.

       'That is all.'

   Right: no finding, as with `'Nothing happens` or `'Well, nothin' happens`. SPEC.md says that words
   inside speech never count as tense slips, and README.md excuses only `Jones'` and `12"`. Got:
   `3:10: tense: 4 sentences in the present tense` and `3:24: person: 3 sentences in the first person`.
   Curly marks do the same, and so does `‘Mornin’, all.`

3. **A thought's words are cited as slips if it has a starred-out word.**

       PAST
       *What the f*** is this? I want out. I need air. I hate it.* She left.

   Right: no finding, as with `f**k` or `hell`. It's a marked thought (SPEC.md, rule 2), and NOTES.md
   keeps `*F*ck it.*` whole. Got: the thought ends at `f***`, and then
   `3:16: tense: 4 sentences in the present tense` and `3:25: person: 3 sentences in the first person`.

4. **A sound quotation in single marks is called unclosed, because of its last word.**

       He said, 'Let us begin'.
       'Come in, cousin', she offered.
       She learned 'hello', 'thanks' and 'goodbye'.

   Right: no finding for any of these lines, as with `start` for `begin` or `please` for `thanks`. Each
   quotation has both its marks. Got, for each by itself: `quote: this quotation is never closed`, at
   1:10, 1:1 and 1:22. The first and the last do the same in curly marks. README.md's `'I love Paris' ran`
   is near the last, but nothing covers begin or cousin.

5. **A straight apostrophe after an initial is called a broken quotation.**

       'A.J.'ll be late,' she said.
       He O.K.'ed it.

   Right: no finding (rule 4), as with `A.J.'s` and `O.K.'d`. Got, for each by itself:
   `1:18: quote: this mark closes a quotation that was never opened`, and
   `1:8: quote: this quotation is never closed`. The second also hides any slip in the rest of its
   paragraph.

6. **Inches after a fraction are called a broken quotation.** `She took the 3½" disk.` Right: no finding,
   as with `3"`. Got: `1:16: quote: this mark closes a quotation that was never opened`.

### For the owner to decide

The program does these as the ticket, README.md or NOTES.md allows, but they could hurt a writer. I saw
each one.

**Mistakes that go unreported, with exit code 0**

- **A forgotten `-->`** hides everything up to the end of the scene's next comment. In
  `She sat. <!-- too slow?`, then paragraphs with slips, then `<!-- good -->`, none of them is checked.
  Should a comment with a second `<!--` inside it be reported?
- **A forgotten closing `*`** hides every paragraph up to a later stray one, such as a footnote's
  (`terms*`) or that in `"F*** off," he said.` So there a speech changes the slips, despite rule 2.
- **A forgotten mark between untagged lines** (`"Go home.` and then `"No."`) is taken for one long speech.
- **Emphasis before a verb** hides its tense. `She *really* walks. She *never* runs. He *just* sits.`
  isn't reported after PAST, even under `--tense past`.
- **Narration that begins with `'Twas`,** before single-marked dialogue, isn't checked.

**Findings on sound text**

- **Cutting a paragraph that already has a remark** ends the cut at the remark's `-->`. The rest is checked.
- **Cutting a passage that has a note** leaves the note working. A cut `<!-- slips: present -->` gets the
  past-tense prose after the cut reported.
- **A line of `--` above a signature,** or `# TODO`, inside a comment is a scene break. The whole comment
  is then checked as prose, and there's an extra scene.
- **`*** <!-- Cut? -->`** joins two scenes, so a change of tense between them is reported.
- **A comment that begins a line inside a wrapped speech** can split its paragraph. `"I was born here.`
  and then `<!-- x --> I grew up here," she said.` is reported as running into a paragraph with no mark.
  That's the natural way to type one.
- **A speech with a line for each sentence,** or in verse, gets the same finding if its scene has few
  blank lines.
- **A speech that spans paragraphs and reports another** (`"I asked him to stay. No, he said. So I left.`)
  is called unclosed.
- **A quoted number or clipped word after a word** (`The sign read '24 hours.'`, `She shouted 'Ow!'`) is
  called never opened, even in curly marks. README.md's table of misreadings doesn't have this.
- **Joined files,** as in `cat one.md two.md | slips -`, lose the second one's heading if it has a
  byte-order mark before it. The two scenes are then judged as one.
- **YAML front matter, and a title that's underlined with `===`,** are read as prose. At the top of a
  file, each is listed as scene 1.

## 2027-01-09, second review, of 79e8411

The code is the same as in the review above, so I looked elsewhere and don't repeat its findings. I read
the code, and ran the built program on about 200 single sentences for their tense, 70 possible scene
breaks, and 250 short chapters. Those had nested quotations, speech tags, first-person scenes, italics
that meet bold or punctuation, and odd layouts. I also wrapped one scene at every width from 20 to 120,
in five layouts, and compared the findings.

I found no crash, and no bug in the options or in reading files. I tried a verb list with a byte-order
mark and CRLF, pipes as files, a name that isn't UTF-8, a file cut inside a character and a full disk.

### Bugs, worst first

Each was run as `slips FILE`. PAST is as above.

1. **Speech tags take a first-person scene out of the first person,** unless they follow the speech and
   have one of a few verbs. Put these three times, with a blank line after each, between the paragraphs
   `I sat down.` and `I left. I ran. I hid.`

       Tom said, "Go."
       Ann said, "Go."

   Right: `first person` and no finding, as with `"Go," Tom said.` The narrator is only listening, and
   NOTES.md says that speech tags don't count. Got: `not first person`, and the narrator's own sentences
   are reported: `15:1: person: 3 sentences in the first person`. So it is with `"Go," Tom added.`,
   `insisted` and `explained`. After seven sentences with "I", the tags are reported instead:
   `person: 6 sentences without the narrator`. That happens with `"Go," old Mr Brown said.` and
   `"Go," Mary Jane Smith said.` too.

2. **A quotation inside a quotation inside a speech is called broken,** and the speech can be cited.

       “He said, ‘The sign says “Keep out” in red.’ I believe him.”

   Right: no finding. Every mark has its partner, and they alternate in the usual way. Got:
   `1:1: quote: this quotation is never closed`, and `never opened` at 1:44 and 1:60. Straight marks do
   the same. With single marks outermost, it gets just the first finding. If the speech spans paragraphs,
   its words also count as slips, which SPEC.md rules out:

       PAST
       "He said, 'The sign says "Keep out."' I believe him. I do. I mean it.

       "That is all."

   Right: no finding, as without the marks around `Keep out.` Got: two broken marks,
   `3:39: person: 3 sentences in the first person` and `3:41: tense: 3 sentences in the present tense`.

3. **A sound speech that spans paragraphs is called unclosed, though its speaker doesn't change.**

       "Well," he said. "I was born here.

       "I grew up here." She said nothing.

   Right: no finding (rule 4), as with `She was silent.` NOTES.md's exception is for the speech's tags,
   and that sentence isn't one. Got: `1:18: quote: this quotation is never closed`. `Nobody answered.` and
   `I said nothing.` do the same. So do two tags that name the same man:

       "Well," said Sherlock Holmes. "I was born here.

       "I grew up here," said Holmes.

   Right: no finding, as with `Mr Holmes` or `Captain Holmes`. Got: `never closed` at 1:31, and likewise
   with `Inspector Holmes` or `Doctor Holmes`.

4. **In a wrapped block quote, where a line ends changes a sentence's tense.**

       PAST
       > He stands up and sighs. He
       > walks to the gate. He opens it.

   Right: `tense: 3 sentences in the present tense`, as without the markers. README.md says that a block
   quote's narration is checked, and see rule 9. Got: no finding and exit code 0, even under
   `--tense past`. The scene that I wrapped lost its slip in this way at 8 of 101 widths. It goes the
   other way too: under `--tense past --sustained 1`, `> The kitchen lights` and then `> flickered.` has
   `lights` cited as present, which it isn't without the markers.

5. **Italics that begin or end against a letter get the wrong extent.** Each line follows PAST.

       *It is im*possible*. I hate it. I hate him. I hate her.* She left.

   Right: no finding, as with `*It is *so* bad. I hate it…`, since it's a marked thought (rule 2). Got:
   `3:22: person: 3 sentences in the first person` and `3:24: tense: 3 sentences in the present tense`.

       She sees two *Mary Rose*s. She hides. She weeps. She sits.
       *Wait—*she turns—*no.* She hides. She weeps. She sits.

   Right: `tense: 4 sentences in the present tense` for each, as with `*Titanic*s` or
   `*Wait*—she turns`. Each star has its partner. Got: no finding. `--voices` shows thought from the first
   star to the end of the paragraph.

6. **Some common nouns are taken for verbs, against rule 9.** README.md warns that verbs can be misread,
   but its table has none of these. Under `--tense past`:

       PAST
       She walks in. She ducks. A single shot rings out. She runs. She hides.

   Right: `tense: 5 sentences in the present tense`, as with `A shot`. Got: no finding, and exit code 0.
   In a present-tense scene, `A single shot rings out. A sudden thought strikes her. The frozen ground
   cracks.` gets `tense: 3 sentences in the past tense`, citing shot, thought and ground. After PAST,
   `The street lights outside flickered. The traffic lights suddenly changed. The kitchen lights never
   worked.` gets `3 sentences in the present tense`, citing lights each time.

### For the owner to decide

README.md or NOTES.md allows these, or leaves them open, but they could hurt a writer. I saw each one.

**Mistakes that go unreported, with exit code 0**

- **"The boy" and "they" aren't people.** Seven sentences about the boy and the old man, and then three
  with "I", are called `first person` with no finding. With Tom for the boy, the slip is reported. A
  whole chapter about the boy, or about "them", passes `--person first` as `person unknown`.
- **Plurals without an s show no present tense.** `The men walk in. The children run out. People stare.
  Tom and Ann wait.` passes `--tense past`.
- **A draft that's all in lower case** is one sentence a paragraph, so a slip inside one is missed.
- **A blank to be filled in** (`She signs it ___, and waits.`) is thought to the end of its paragraph.
- **A paragraph that begins `Part one-upmanship, part spite`** is a heading, and isn't checked.
- **A verb list in the wrong form is accepted.** `smite, smites, smote, smitten`, with commas, makes
  `I smote` present tense. `teleport hex smite zap`, without them, is read as one verb's four forms.

**Findings on sound text**

- **Common scene breaks go unseen,** so a change of tense across one is reported, and a forgotten mark
  can reach past it. They include a bare `2` or `II`, `Book Two`, `chapter 2`, `Chapter 2, Home`,
  `Chapter 2 (continued)`, `oOo`, `xxx`, `. . .`, `♥♥♥`, `<h2>` and a form feed. So is any break in a file
  whose lines end with just a carriage return.
- **`Tom felt in his pocket`** and `Tom wished everyone goodnight` count as going inside his head. With
  two more sentences about him, either is reported in a first-person scene.
- **A thought that isn't in italics** counts as the narrator if it ends `, she told herself`,
  `, thought Mara` or `, she thought bitterly`, though not `, she thought`.
- **A quoted letter that's set off by an indent** has a paragraph for each line that ends a sentence. It's
  reported as running into a paragraph with no mark.
- **A speech in `&quot;` or `&ldquo;`,** or a thought in `<i class="…">`, is checked as narration.
