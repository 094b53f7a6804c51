# Slips in the Telling

`slips` reads chapters of English fiction and separates speech, italic thoughts and narration. It
infers each scene's tense and whether it's told in the first person. Then it reports broken quotation
marks, and passages that drift out of that tense or person, with the words that gave them away.

## Running it

`stet build` writes the program to tmp/main. Copy that onto your PATH as `slips`.

    $ cd examples
    $ slips ferry.md
    ferry.md:3:1: scene 1: past tense, not first person
    ferry.md:10:5: tense: 3 sentences in the present tense, in a scene told in the past
        steps (10:5), tilts (10:28), scatter (11:1)
    ferry.md:13:32: quote: this quotation is never closed
        "Is it far? she asked.
    ferry.md:19:1: scene 2: present tense, first person
    ferry.md:22:1: person: 3 sentences without the narrator, in a scene told in the first person
        Mara (22:1), wonders (22:6), She (22:35), She (22:57), feels (22:61)

Name any number of chapters, as plain text or Markdown in UTF-8, or `-` for standard input. Places
are LINE:COLUMN. The exit code is 0 if nothing was found, 1 if something was, and 2 if a file or an
option couldn't be read.

| Option | What it does |
|-|-|
| `--sustained N` | Reports a departure of N sentences or more. The default is 3. |
| `--verbs FILE` | Adds a list of verb forms to the built-in one. It can be repeated. |
| `--voices` | Lists every passage with its voice, in place of the findings. |

    $ echo '*Too late.* "Wait," she said.' | slips --voices -
    -:1:1: thought: [*Too late.*]
    -:1:12: narration: [ ]
    -:1:13: speech: ["Wait,"]
    -:1:20: narration: [ she said.\n]

A list of verbs looks like this. The built-in one is verbs/english.txt.

    # Regular verbs need only their base form.
    teleport, hex
    # Others have four: base, -s form, past and past participle.
    smite smites smote smitten/smote

## How it reads a chapter

- **A scene** ends with its file, or at a heading (`# Title`, `Chapter 3`) or a row of ornaments
  (`***`, `* * *`, `---`, `#`). Any ornament may have a backslash before it (`\* \* \*`), and a
  heading may be wholly in bold (`**Chapter 3**`, `__Epilogue__`).
- **Speech** is in double or single quotation marks, straight or curly. A speech that spans
  paragraphs opens each of them with a mark, and closes only the last.
- **Thought** is in italics: `*so*`, `_so_`, `<i>so</i>` or `<em>so</em>`.
- **Narration** is all the rest.
- **A name** begins with a capital, but so does every sentence. So at the start of one, a word that
  ends in s (James) or is also a verb (Mark) is a name if its own scene's narration has it at least
  twice, and always with a capital. A possessive ("Agnes's") is one of those uses. Speech, thought,
  headings and other scenes count neither way. Words such as There, Nothing and Silence aren't names.

That rule has a limit on each side. James isn't recognized at the start of a sentence if his scene
names him only once, and nor is Mark if it also has "a mark". And a thing that's only ever the first
word, twice or more ("Doors slammed. Doors opened."), is taken for a person. Like "Mara slam",
"Doors slam" then shows no tense.

It goes by word lists and word order, so take a slip as a prompt to reread. A deliberate flashback is
reported like any other change of tense. NOTES.md has the finer rules.

## What's proved, and what's tested

Proved, for any chapter whose check finishes:
- Every line is in exactly one scene, and every character of a scene is in exactly one passage of
  speech, thought or narration.
- Every word that's cited for a slip is narration. Once a scene's voices and paragraphs are found,
  what's said or thought has no bearing on its tense, its person or its slips.
- Changing one line, as by dropping a quotation mark, changes nothing that's found in any other
  scene, unless that line is or becomes a scene break.
- The count behind the rule for James and Mark is exact: it picks out just the words that a scene's
  narration has twice or more, always with a capital. Finding the words, recognizing a possessive,
  and then treating such a word as a name are only tested.
- Every slip counts at least as many sentences as `--sustained` asks for.

Only tested, by examples, by generated stories and on a book of 700,000 words:
- Which lines are scene breaks, and which text is speech or thought.
- That broken marks are found, and that apostrophes and long speeches aren't taken for them.
- The tense and person of sentences and scenes, and that sustained slips are found.
- Which words are names, and that a character who's named twice gives the same findings whether he's
  James, Mark or Tom.
- Reading the files, printing the findings with their lines and columns, and that no text crashes
  the program or makes it slow.
