# Reviews

## 2027-01-09, of 7d7068a

I read the code and the claims, and ran the built program on about 150 short chapters. They had
apostrophes, dialect, numbers, italics, headings, and comments that meet notes, breaks and each other.
I also tried bad options, a link, the same file twice, joined files and the program's own output.
These found nothing:

- 40,000 random jumbles. None crashed it, `--voices` gave back every character, and each finding was
  at its line and column.
- 500 patterns, each repeated 40,000 times. None took over 1.5 s. A book of 700,000 words takes 0.2 s
  and at most 105 MB, even as one scene or one line.
- 28 names in place of Tom, in 20 sentences (rule 7).

### Bugs, worst first

Each was run as `slips FILE`. PAST stands for this paragraph, and a blank line after it:
`She waited. She sat. She slept. She woke.`

1. **One sentence with two decimal numbers is reported as three.**

       PAST
       She leaves at 10.30 and she arrives at 11.15, so she waits.

   Right: no finding, as with `10:30` and `11:15`. It's one sentence, and only a sustained departure is
   reported (rule 5). Got: `3:5: tense: 3 sentences in the present tense`. One number is enough to make
   three of two sentences: `She walks in. It is 10.30 and the shop has shut.` And
   `I paid $4.50 and I got $5.50 back, so I left.` gets `person: 3 sentences in the first person`.

   So it is with these two, which each get `tense: 3 sentences`:

       She knows *that* Tom is late and she knows *why* Ann is cross.
       Det. Hale walks in, Insp. Cole follows and Maj. Reed waits.

2. **A speech's words are cited as slips if it has `Nothin'` with a capital, and spans paragraphs.**

       PAST
       'Nothin' happens here. I sit. I wait. I go.

       'That is all.'

   Right: no finding, as with `'Nothing happens` or `'Well, nothin' happens`. SPEC.md says that words
   inside speech never count as tense slips, and README.md excuses only `Jones'` and `12"`. Got:
   `3:10: tense: 4 sentences in the present tense` and `3:24: person: 3 sentences in the first person`.
   Curly marks do the same, and so does `‘Mornin’, all.`

3. **A thought's words are cited as slips if it has a starred-out word.**

       PAST
       *What the f*** is this? I want out. I need air. I hate it.* She left.

   Right: no finding, as with `f**k` or `hell`. It's a marked thought (SPEC.md, rule 2), and NOTES.md
   keeps `*F*ck it.*` whole. Got: the thought ends at `f***`, and then
   `3:16: tense: 4 sentences in the present tense` and `3:25: person: 3 sentences in the first person`.

4. **A sound quotation in single marks is called unclosed, because of its last word.**

       He said, 'Let us begin'.
       'Come in, cousin', she offered.
       She learned 'hello', 'thanks' and 'goodbye'.

   Right: no finding for any of these lines, as with `start` for `begin` or `please` for `thanks`. Each
   quotation has both its marks. Got, for each by itself: `quote: this quotation is never closed`, at
   1:10, 1:1 and 1:22. The first and the last do the same in curly marks. README.md's `'I love Paris' ran`
   is near the last, but nothing covers begin or cousin.

5. **A straight apostrophe after an initial is called a broken quotation.**

       'A.J.'ll be late,' she said.
       He O.K.'ed it.

   Right: no finding (rule 4), as with `A.J.'s` and `O.K.'d`. Got, for each by itself:
   `1:18: quote: this mark closes a quotation that was never opened`, and
   `1:8: quote: this quotation is never closed`. The second also hides any slip in the rest of its
   paragraph.

6. **Inches after a fraction are called a broken quotation.** `She took the 3½" disk.` Right: no finding,
   as with `3"`. Got: `1:16: quote: this mark closes a quotation that was never opened`.

### For the owner to decide

The program does these as the ticket, README.md or NOTES.md allows, but they could hurt a writer. I saw
each one.

**Mistakes that go unreported, with exit code 0**

- **A forgotten `-->`** hides everything up to the end of the scene's next comment. In
  `She sat. <!-- too slow?`, then paragraphs with slips, then `<!-- good -->`, none of them is checked.
  Should a comment with a second `<!--` inside it be reported?
- **A forgotten closing `*`** hides every paragraph up to a later stray one, such as a footnote's
  (`terms*`) or that in `"F*** off," he said.` So there a speech changes the slips, despite rule 2.
- **A forgotten mark between untagged lines** (`"Go home.` and then `"No."`) is taken for one long speech.
- **Emphasis before a verb** hides its tense. `She *really* walks. She *never* runs. He *just* sits.`
  isn't reported after PAST, even under `--tense past`.
- **Narration that begins with `'Twas`,** before single-marked dialogue, isn't checked.

**Findings on sound text**

- **Cutting a paragraph that already has a remark** ends the cut at the remark's `-->`. The rest is checked.
- **Cutting a passage that has a note** leaves the note working. A cut `<!-- slips: present -->` gets the
  past-tense prose after the cut reported.
- **A line of `--` above a signature,** or `# TODO`, inside a comment is a scene break. The whole comment
  is then checked as prose, and there's an extra scene.
- **`*** <!-- Cut? -->`** joins two scenes, so a change of tense between them is reported.
- **A comment that begins a line inside a wrapped speech** can split its paragraph. `"I was born here.`
  and then `<!-- x --> I grew up here," she said.` is reported as running into a paragraph with no mark.
  That's the natural way to type one.
- **A speech with a line for each sentence,** or in verse, gets the same finding if its scene has few
  blank lines.
- **A speech that spans paragraphs and reports another** (`"I asked him to stay. No, he said. So I left.`)
  is called unclosed.
- **A quoted number or clipped word after a word** (`The sign read '24 hours.'`, `She shouted 'Ow!'`) is
  called never opened, even in curly marks. README.md's table of misreadings doesn't have this.
- **Joined files,** as in `cat one.md two.md | slips -`, lose the second one's heading if it has a
  byte-order mark before it. The two scenes are then judged as one.
- **YAML front matter, and a title that's underlined with `===`,** are read as prose. At the top of a
  file, each is listed as scene 1.
