// These tests run the real main on a simulated machine.
import server/scenarios { CommandResult, run_command, write_file }

fn with_tool(scene: fn()) {
  scenarios.run(main, autostart: false, files: [("one.md", "She left.\n***\nI wait.\n")], scene)
}

// Checks all that's printed for a chapter in a.md. Both texts leave out their last line ending.
fn expect_findings(chapter: Str, findings: Str, exit_code: u8, options: Str = "") {
  with_tool(() => {
    write_file("a.md", "{chapter}\n")
    expect run_command("{options} a.md") == CommandResult { exit_code, stdout: "{findings}\n" }
  })
}

// ---- Files, options and exit codes ----

test "scenes are listed" with scenarios {
  with_tool(() => {
    expect run_command("one.md") == CommandResult {
      stdout: "one.md:1:1: scene 1: past tense, not first person\none.md:3:1: scene 2: present tense, first person\n",
    }

    expect run_command("-", input: "") == CommandResult {}
  })
}

test "a broken quotation gives exit code 1" with scenarios {
  with_tool(() => {
    result = run_command("- one.md", input: "\u{feff}\"Go.")
    expect result.exit_code == 1
    expect result.stdout.contains("-:1:1: quote: this quotation is never closed\n    \"Go.\n")
    expect run_command("lost.md -", input: "\"Go.").exit_code == 2
  })
}

test "a chapter has to be named" with scenarios {
  with_tool(() => {
    expect run_command("").exit_code == 2
    expect run_command("--help").stdout.contains("usage")
  })
}

test "a chapter that can't be read doesn't stop the others" with scenarios {
  with_tool(() => {
    expect run_command("lost.md one.md") == CommandResult {
      exit_code: 2,
      stdout: run_command("one.md").stdout,
      stderr: "slips: \"lost.md\": no such file or folder\n",
    }
  })
}

test "a chapter that isn't in UTF-8 is refused" with scenarios {
  with_tool(() => {
    write_file("windows.txt", [0x93, 'H', 'i', 0x94])
    write_file("wide.txt", ['H', 0, 'i', 0])
    name = each("windows.txt", "wide.txt")
    expect run_command(name)
      == CommandResult { exit_code: 2, stderr: "slips: \"{name}\": not plain text in UTF-8\n" }
  })
}

test "standard input with a byte-order mark and CRLF is checked after a lost chapter"
    with scenarios {
  with_tool(() => {
    chapter = "\u{feff}" + "It is.\r\n".repeat(10)
    expect run_command("--tense past lost.md -", input: chapter) == CommandResult {
      exit_code: 2,
      stdout: """
        -:1:1: scene 1: present tense, person unknown
        -:1:4: tense: 10 sentences in the present tense, where the past was agreed
            is (1:4), is (2:4), is (3:4), is (4:4), is (5:4), is (6:4), is (7:4), is (8:4), and 2 more up to 10:4

        """,
      stderr: "slips: \"lost.md\": no such file or folder\n",
    }
  })
}

test "--sustained sets how long a slip has to be" with scenarios {
  with_tool(() => {
    chapter = "She ran. She hid. She waits."
    expect run_command("-", input: chapter).exit_code == 0
    expect run_command("--sustained 1 -", input: chapter).exit_code == 1
    expect run_command("--sustained 0 -", input: chapter).exit_code == 2
  })
}

test "--verbs adds to the verbs that are known" with scenarios {
  with_tool(() => {
    write_file("old.txt", "smite smites smote smitten\n")
    write_file("bad.txt", "walk\nsmite smote\n")
    expect run_command("-", input: "He smote it.").stdout.contains("tense unknown")
    expect run_command("--verbs old.txt -", input: "He smote it.").stdout.contains("past tense")
    expect run_command("--verbs old.txt --verbs bad.txt one.md") == CommandResult {
      exit_code: 2,
      stderr: "slips: bad.txt:2: expected one regular verb, or four forms as in: go goes went gone\n",
    }
  })
}

test "a verb from --verbs can be cited for a slip" with scenarios {
  with_tool(() => {
    write_file("old.txt", "# Old words\nsmite smites smote smitten\n")
    write_file(
      "a.md",
      "He stands. He waits. He turns. He smites it.\n\nHe smote it. He smote it. He smote it.\n",
    )
    expect run_command("--verbs old.txt a.md") == CommandResult {
      exit_code: 1,
      stdout: """
        a.md:1:1: scene 1: present tense, not first person
        a.md:3:4: tense: 3 sentences in the past tense, in a scene told in the present
            smote (3:4), smote (3:17), smote (3:30)

        """,
    }
  })
}

test "--voices lists the passages and judges nothing" with scenarios {
  with_tool(() => {
    expect run_command("--voices -", input: `He said, "Go.`)
      == CommandResult { stdout: "-:1:1: narration: [He said, ]\n-:1:10: speech: [\"Go.]\n" }
  })
}

// ---- Scene breaks ----

test "a row of stars is a scene break when it's escaped for Markdown" with scenarios {
  expect_findings(
    """
      He left the house. "Go.

      \\* \\* \\*

      She walks. She sits. She waits. Stop," he says.

      \\*\\*\\*

      I ran home.
      """,
    """
      a.md:1:1: scene 1: past tense, not first person
      a.md:1:20: quote: this quotation is never closed
          "Go.
      a.md:5:1: scene 2: present tense, not first person
      a.md:5:38: quote: this mark closes a quotation that was never opened
          She walks. She sits. She waits. Stop,"
      a.md:9:1: scene 3: past tense, first person
      """,
    exit_code: 1,
  )
}

test "a heading in bold is a scene break, and prose in bold isn't" with scenarios {
  expect_findings(
    """
      He left. He ran. He sat. He ate.

      **Chapter 2**

      She walks. She sits. She waits.

      __Epilogue__

      I stayed. I slept.

      **Part of me wanted to go.**

      I woke.
      """,
    """
      a.md:1:1: scene 1: past tense, not first person
      a.md:5:1: scene 2: present tense, not first person
      a.md:9:1: scene 3: past tense, first person
      """,
    exit_code: 0,
  )
}

test "a heading with only space before its title is a scene break, and so is a centred row"
    with scenarios {
  line = each("Chapter 2 The Ferry", "<center>* * *</center>")
  expect_findings(
    "She walked home. She ate. She slept. She woke.\n\n{line}\n\nI wait. I watch. I listen.",
    """
      a.md:1:1: scene 1: past tense, not first person
      a.md:5:1: scene 2: present tense, first person
      """,
    exit_code: 0,
  )
}

test "a forgotten mark stops at a centred row, and a sentence about a chapter isn't a break"
    with scenarios {
  expect_findings(
    """
      She opened the gate. "Wait, she said.

      <center>* * *</center>

      I wait. I watch.

      **PART TWO Who Goes to the Ferry?**

      She read the book.

      Chapter 3 Tom wrote by himself.

      She shut it. She left.
      """,
    """
      a.md:1:1: scene 1: past tense, not first person
      a.md:1:22: quote: this quotation is never closed
          "Wait, she said.
      a.md:5:1: scene 2: present tense, first person
      a.md:9:1: scene 3: past tense, not first person
      """,
    exit_code: 1,
  )
}

test "a comment on a break's line leaves it a break" with scenarios {
  expect_findings(
    """
      Tom sat. He waited. He left. He ran.

      * * * <!-- POV switch -->

      I go. I run. I fall.

      <!-- mine? --> Chapter 2 <!-- rename -->

      Ann woke. She rose. She left. <!-- *** -->

      She hid.
      """,
    """
      a.md:1:1: scene 1: past tense, not first person
      a.md:5:1: scene 2: present tense, first person
      a.md:9:1: scene 3: past tense, not first person
      """,
    exit_code: 0,
  )
}

// ---- Quotation marks ----

test "a mismatched mark, a backwards one and a speech that isn't reopened each have their own message"
    with scenarios {
  expect_findings(
    """
      She sat. "Go,' she said.

      “But—“ he said.

      "One.

      Two." She left.
      """,
    """
      a.md:1:1: scene 1: past tense, not first person
      a.md:1:10: quote: this quotation opens with one kind of mark and closes with another
          "Go,'
      a.md:3:6: quote: this mark faces the wrong way, or has its space on the wrong side
          “But—“
      a.md:5:1: quote: this speech runs into a paragraph that doesn't open with a quotation mark
          "One. Two."
      """,
    exit_code: 1,
  )
}

test "a speech that's left open is reported if its speaker changes, and so is an inner quotation"
    with scenarios {
  expect_findings(
    """
      "Hi," said Al. "Well?

      "No," Bo said.

      ***

      "Hi," said Mr Lee. "Well.

      "So," Lee said.

      ***

      "He said, 'Go." She sat.
      """,
    """
      a.md:1:1: scene 1: past tense, not first person
      a.md:1:16: quote: this quotation is never closed
          "Well?
      a.md:7:1: scene 2: past tense, not first person
      a.md:13:1: scene 3: past tense, not first person
      a.md:13:11: quote: this quotation is never closed
          'Go."
      """,
    exit_code: 1,
  )
}

test "a quoted phrase may begin with a word such as all or old" with scenarios {
  with_tool(() => {
    write_file("a.md", "He muttered 'all right,' and left. She called it 'old news.'\n")
    expect run_command("--voices a.md") == CommandResult {
      stdout: """
        a.md:1:1: narration: [He muttered ]
        a.md:1:13: speech: ['all right,']
        a.md:1:25: narration: [ and left. She called it ]
        a.md:1:50: speech: ['old news.']
        a.md:1:61: narration: [\\n]

        """,
    }
  })
}

test "a quoted phrase such as 'at once' isn't reported, but a mark forgotten before 'em is"
    with scenarios {
  expect_findings(
    """
      She told him ‘at once,’ and he went.

      He took 'is hat. He left.

      Get 'em out,' she said.
      """,
    """
      a.md:1:1: scene 1: past tense, not first person
      a.md:5:13: quote: this mark closes a quotation that was never opened
          Get 'em out,'
      """,
    exit_code: 1,
  )
}

test "a speech that spans paragraphs may begin with a clipped word" with scenarios {
  expect_findings(
    """
      ‘Course I am sure. I am cold. I am tired.

      ‘That is all,’ he said.

      She nodded. She left. She slept.
      """,
    "a.md:1:1: scene 1: past tense, not first person",
    exit_code: 0,
  )
}

test "narration that begins with 'Twas is checked if no sound speech follows" with scenarios {
  expect_findings(
    """
      'Twas a cold night. I walk home. I eat. I sleep.

      'Twas late when I woke. I rose. I dressed. I left.

      'Who is there? I asked.
      """,
    """
      a.md:1:1: scene 1: past tense, first person
      a.md:1:23: tense: 3 sentences in the present tense, in a scene told in the past
          walk (1:23), eat (1:36), sleep (1:43)
      a.md:5:1: quote: this quotation is never closed
          'Who is there? I asked.
      """,
    exit_code: 1,
  )
}

test "a quotation may be three deep" with scenarios {
  expect_findings(
    """
      She waited. She sat. She slept. She woke.

      "He said, 'The sign says "Keep out."' I believe him. I do. I mean it.

      "That is all."

      “He said, ‘The sign says “Keep out” in red.’ I believe him.”

      ***

      She sat.

      ‘He said, “The sign says ‘Keep out’ in red.” I believe him.’

      ***

      She ran.

      “He said, ‘It says “Keep out.”’ So I left.
      """,
    """
      a.md:1:1: scene 1: past tense, not first person
      a.md:11:1: scene 2: past tense, not first person
      a.md:17:1: scene 3: past tense, not first person
      a.md:19:1: quote: this quotation is never closed
          “He said, ‘It says “Keep out.”’ So I left.
      """,
    exit_code: 1,
  )
}

test "a speech in a block quote may span paragraphs" with scenarios {
  expect_findings(
    """
      She opened the letter.

      > "I am sorry. I am cold.
      >
      > "I am tired. I am going."

      She sat. She wept.

      >> ‘I am here.

      >> ‘I am well.’

      She smiled.
      """,
    "a.md:1:1: scene 1: past tense, not first person",
    exit_code: 0,
  )
}

test "a mark that's forgotten in a block quote is reported at its own column" with scenarios {
  expect_findings(
    """
      She opened the letter.

      > "I am sorry. I am cold.
      >
      > "I am tired. I am going.

      She sat. She wept.
      """,
    """
      a.md:1:1: scene 1: past tense, not first person
      a.md:5:3: quote: this quotation is never closed
          "I am tired. I am going.
      """,
    exit_code: 1,
  )
}

// ---- Thoughts ----

test "neither a thought nor an unclosed speech counts toward a scene's tense or person"
    with scenarios {
  expect_findings(
    """
      She runs. _I was lost. I was cold._ She hid. <em>I was late.</em>

      "I walked to the mill and back again before the sun was up over the hill.
      """,
    """
      a.md:1:1: scene 1: present tense, not first person
      a.md:3:1: quote: this quotation is never closed
          "I walked to the mill […] was up over the hill.
      """,
    exit_code: 1,
  )
}

test "a starred-out word doesn't end a thought" with scenarios {
  expect_findings(
    """
      She waited. She sat. She slept. She woke.

      *What the f*** is this? I want out. I need air. I hate it.* She left.
      """,
    "a.md:1:1: scene 1: past tense, not first person",
    exit_code: 0,
  )
}

test "three stars end a thought if they close bold, or if no star is left to" with scenarios {
  expect_findings(
    """
      *What the f*** is this? I hate it.* She left.

      *I want **out*** She sat. *Oh, f*** She ran. *No.*
      """,
    """
      a.md:1:1: thought: [*What the f*** is this? I hate it.*]
      a.md:1:36: narration: [ She left.\\n\\n]
      a.md:3:1: thought: [*I want **out***]
      a.md:3:17: narration: [ She sat. ]
      a.md:3:27: thought: [*Oh, f***]
      a.md:3:36: narration: [ She ran. ]
      a.md:3:46: thought: [*No.*]
      a.md:3:51: narration: [\\n]
      """,
    exit_code: 0,
    options: "--voices",
  )
}

// ---- Sentences and names ----

test "a decimal point or a rank ends no sentence" with scenarios {
  expect_findings(
    """
      She waited. She sat. She slept. She woke.

      She leaves at 10.30 and she arrives at 11.15, so she waits.

      ***

      She waited. She sat. She slept. She woke.

      Det. Hale walks in, Insp. Cole follows and Maj. Reed waits.

      ***

      She waited. She sat. She slept. She woke.

      She pays $4.50. She leaves at 10. He runs.
      """,
    """
      a.md:1:1: scene 1: past tense, not first person
      a.md:7:1: scene 2: past tense, not first person
      a.md:13:1: scene 3: past tense, not first person
      a.md:15:5: tense: 3 sentences in the present tense, in a scene told in the past
          pays (15:5), leaves (15:21), runs (15:38)
      """,
    exit_code: 1,
  )
}

test "a slip is found when the hero's name ends in s" with scenarios {
  expect_findings(
    """
      James crossed the yard. The shed was locked. James found the key under a brick.

      I stepped into the dark. I smelled oil. I reached for the shelf.

      James came out with the tin. He locked the door. He went back to the house.
      """,
    """
      a.md:1:1: scene 1: past tense, not first person
      a.md:3:1: person: 3 sentences in the first person, in a scene that isn't told in it
          I (3:1), I (3:26), I (3:41)
      """,
    exit_code: 1,
  )
}

test "a slip is found when the hero's name is also a verb" with scenarios {
  expect_findings(
    """
      I wait at the gate. I hold the lamp. I count the stars. I listen.

      Mark wonders about the key. Mark climbs the stairs. Mark opens the door.

      I go home.
      """,
    """
      a.md:1:1: scene 1: present tense, first person
      a.md:3:1: person: 3 sentences without the narrator, in a scene told in the first person
          Mark (3:1), wonders (3:6), Mark (3:29), Mark (3:53)
      """,
    exit_code: 1,
  )
}

test "a name is shown by any two uses, and a possessive is one" with scenarios {
  expect_findings(
    """
      Thomas crossed the yard. The dog ran after Thomas.

      ***

      Agnes opened the gate. The wind took Agnes's hat.
      """,
    """
      a.md:1:1: scene 1: past tense, not first person
      a.md:5:1: scene 2: past tense, not first person
      """,
    exit_code: 0,
  )
}

test "a word that's also in lower case isn't a name, and nor is Silence" with scenarios {
  expect_findings(
    """
      Gulls circled the mast. Gulls landed on the rail. The cook fed the gulls.

      ***

      Silence fell. Nothing moved. Silence returned. Nothing happened.
      """,
    """
      a.md:1:1: scene 1: past tense, person unknown
      a.md:5:1: scene 2: past tense, person unknown
      """,
    exit_code: 0,
  )
}

test "speech, thought, headings and other scenes don't make a name" with scenarios {
  expect_findings(
    """
      # Gulls

      Gulls circled the mast. "Gulls! Look at the Gulls!" *Gulls again.*

      ***

      Gulls landed on the rail.
      """,
    """
      a.md:3:1: scene 1: past tense, person unknown
      a.md:7:1: scene 2: past tense, person unknown
      """,
    exit_code: 0,
  )
}

test "a tag shows that Dawn is a name" with scenarios {
  expect_findings(
    """
      I sat. I ran. I hid. I left. I slept.

      "Go," Dawn said. Dawn wondered why. Dawn sat. Dawn left.
      """,
    """
      a.md:1:1: scene 1: past tense, first person
      a.md:3:18: person: 3 sentences without the narrator, in a scene told in the first person
          Dawn (3:18), wondered (3:23), Dawn (3:37), Dawn (3:47)
      """,
    exit_code: 1,
  )
}

// ---- Speech tags ----

test "tags that lead into speeches leave a scene in the first person" with scenarios {
  expect_findings(
    """
      I sat down.

      Tom said, "Go."

      Tom said, "Go."

      Tom said, "Go."

      Tom said, "Go."

      Tom said, "Go."

      Tom said, "Go."

      I left. I ran. I hid.
      """,
    """
      a.md:1:1: scene 1: past tense, first person
      """,
    exit_code: 0,
  )
}

test "a tag may have its verb anywhere, but it needs one" with scenarios {
  expect_findings(
    """
      I sat down.

      "Go," Tom added. He stood.

      I waited.

      "Why?" old Mr Brown said. He coughed.

      I shrugged.

      Ann turned and insisted: "Stay." She smiled.

      I nodded.

      "No." Tom left. Ann followed.
      """,
    """
      a.md:1:1: scene 1: past tense, first person
      a.md:15:7: person: 2 sentences without the narrator, where the first was agreed
          Tom (15:7), Ann (15:17)
      """,
    exit_code: 1,
    options: "--person first --sustained 1",
  )
}

test "a speech in italics may have a tag, but a verb such as added makes none after a thought"
    with scenarios {
  expect_findings(
    """
      I sat.

      *"Go,"* Tom added. <em>"No,"</em> Ann insisted.

      I left.

      *Go.* Tom added salt. Ann sat.

      I slept.
      """,
    """
      a.md:1:1: scene 1: past tense, first person
      a.md:7:7: person: 2 sentences without the narrator, where the first was agreed
          Tom (7:7), Ann (7:23)
      """,
    exit_code: 1,
    options: "--person first --sustained 1",
  )
}

// ---- An agreed tense or person ----

test "a chapter that's wholly in another tense and person than were agreed is reported"
    with scenarios {
  with_tool(() => {
    write_file("a.md", "Mara crossed the yard. She opened the gate. She waited.\n")
    write_file("b.md", "I cross the yard. I open the gate. The wind rises. I wait.\n")
    expect run_command("--tense past --person third a.md b.md") == CommandResult {
      exit_code: 1,
      stdout: """
        a.md:1:1: scene 1: past tense, not first person
        b.md:1:1: scene 1: present tense, first person
        b.md:1:1: person: 3 sentences in the first person, where the third was agreed
            I (1:1), I (1:19), I (1:52)
        b.md:1:3: tense: 4 sentences in the present tense, where the past was agreed
            cross (1:3), open (1:21), rises (1:45), wait (1:54)

        """,
    }
  })
}

test "the person may be agreed alone, and a narrator may still watch" with scenarios {
  expect_findings(
    """
      Mara wondered about the key. She climbed the stairs. She opened the door. She waited.

      She crosses the room. She takes the lamp. She listens.

      ***

      Tom crossed the yard. He opened the gate. He waited.
      """,
    """
      a.md:1:1: scene 1: past tense, not first person
      a.md:1:1: person: 7 sentences without the narrator, where the first was agreed
          Mara (1:1), wondered (1:6), She (1:30), She (1:54), She (1:75), She (3:1), She (3:23), She (3:43)
      a.md:3:5: tense: 3 sentences in the present tense, in a scene told in the past
          crosses (3:5), takes (3:27), listens (3:47)
      a.md:7:1: scene 2: past tense, not first person
      """,
    exit_code: 1,
    options: "--person first",
  )
}

test "--tense and --person refuse any word that they don't list" with scenarios {
  with_tool(() => {
    option = each("--tense", "--person")
    result =
      run_command("{option} {each("future", "second", "any", "pas", "Past", "First")} one.md")
    expect result.exit_code == 2 and result.stdout.is_empty() and result.stderr.contains(option)
  })
}

// ---- Notes ----

test "a long flashback can't outvote its frame" with scenarios {
  expect_findings(
    """
      I wake early. I fill the kettle.

      <!-- slips: past -->

      I crossed the yard. I opened the gate. I waited. I listened. I took the lamp.

      <!-- slips: end -->

      I pour the tea.
      """,
    """
      a.md:1:1: scene 1: present tense, first person
      """,
    exit_code: 0,
  )
}

test "a letter is judged against its note, and neither adds to a slip around it nor ends one"
    with scenarios {
  expect_findings(
    """
      Mara opened the letter. She sat. She frowned. She waited.

      The kettle is cold. The door creaks.

      > <!--Slips: First , present-->
      > I am well. I have a room.
      >
      > I crossed the yard. I opened the gate. I waited.

      <!-- slips: end -->

      The wind rises. She folded the letter.
      """,
    """
      a.md:1:1: scene 1: past tense, not first person
      a.md:3:12: tense: 3 sentences in the present tense, in a scene told in the past
          is (3:12), creaks (3:30), rises (12:10)
      a.md:8:5: tense: 3 sentences in the past tense, where the present was agreed
          crossed (8:5), opened (8:25), waited (8:44)
      """,
    exit_code: 1,
  )
}

test "a note outranks the options in what it names, until its scene ends" with scenarios {
  expect_findings(
    """
      <!-- slips: any tense -->
      I cross the yard. I open the gate. I wait.

      ***

      She crosses the room. She takes the lamp. She listens.
      """,
    """
      a.md:2:1: scene 1: present tense, first person
      a.md:2:1: person: 3 sentences in the first person, where the third was agreed
          I (2:1), I (2:19), I (2:36)
      a.md:6:1: scene 2: present tense, not first person
      a.md:6:5: tense: 3 sentences in the present tense, where the past was agreed
          crosses (6:5), takes (6:27), listens (6:47)
      """,
    exit_code: 1,
    options: "--tense past --person third",
  )
}

test "a note may be inside a speech, and its passage's broken quotations are reported"
    with scenarios {
  expect_findings(
    """
      Tom sat. He sighed. "It was long ago.

      <!-- slips: any tense, any person -->

      "I was young."

      I cross the yard. I open the gate. I wait. "Who is there?
      """,
    """
      a.md:1:1: scene 1: past tense, not first person
      a.md:7:44: quote: this quotation is never closed
          "Who is there?
      """,
    exit_code: 1,
  )
}

test "mistaken notes are findings, even in a scene that isn't listed" with scenarios {
  expect_findings(
    """
      <!-- slips: present -->
      # Chapter 4

      Mara crossed the yard. She opened the gate. She waited. She sat.

      <!-- slips: presnt -->

      She crosses the room. She takes the lamp. She listens.

        <!-- slips: end -->
      """,
    """
      a.md:1:1: note: this note has no passage
          <!-- slips: present -->
      a.md:4:1: scene 1: past tense, not first person
      a.md:6:1: note: this note can't be read
          <!-- slips: presnt -->
      a.md:8:5: tense: 3 sentences in the present tense, in a scene told in the past
          crosses (8:5), takes (8:27), listens (8:47)
      a.md:10:3: note: this note has no passage
          <!-- slips: end -->
      """,
    exit_code: 1,
  )
}

test "a mistaken note alone gives exit code 1, but not with --voices" with scenarios {
  with_tool(() => {
    expect run_command("-", input: "<!--slips:").exit_code == 1
    expect run_command("--voices -", input: "<!--slips:")
      == CommandResult { stdout: "-:1:1: narration: [<!--slips:]\n" }
  })
}

// ---- Comments ----

test "a comment isn't checked" with scenarios {
  expect_findings(
    """
      Mara crossed the yard. She opened the gate.

      <!-- I think this is slow. I hate it. I want "more -->

      She waited.
      """,
    """
      a.md:1:1: scene 1: past tense, not first person
      """,
    exit_code: 0,
  )
}

test "a comment doesn't end a slip, and columns count it" with scenarios {
  expect_findings(
    """
      Mara waited. <!-- It was late. --> She goes. <!-- She left. --> He runs. It falls.
      """,
    """
      a.md:1:1: scene 1: present tense, not first person
      a.md:1:40: tense: 3 sentences in the present tense, where the past was agreed
          goes (1:40), runs (1:68), falls (1:77)
      """,
    exit_code: 1,
    options: "--tense past",
  )
}

test "a comment may span paragraphs, or be inside a quotation" with scenarios {
  expect_findings(
    """
      Mara crossed the yard.

      <!--
      I wake. I get up. *I am late.

      "Go, I say.
      -->

      She waited. "Is it <!-- too blunt? -->far? she asked.
      """,
    """
      a.md:1:1: scene 1: past tense, not first person
      a.md:9:13: quote: this quotation is never closed
          "Is it far? she asked.
      """,
    exit_code: 1,
  )
}

test "a comment is narration, even inside a speech" with scenarios {
  expect_findings(
    """
      "Go <!-- "now"? -->home," she said.
      """,
    """
      a.md:1:1: speech: ["Go ]
      a.md:1:5: narration: [<!-- "now"? -->]
      a.md:1:20: speech: [home,"]
      a.md:1:26: narration: [ she said.\\n]
      """,
    exit_code: 0,
    options: "--voices",
  )
}

test "a scene with only comments isn't listed or numbered" with scenarios {
  expect_findings(
    """
      <!-- This is my draft. I am not done. -->

      # Chapter 1

      <!-- Begin here? -->

      Mara crossed the yard.
      """,
    """
      a.md:7:1: scene 1: past tense, not first person
      """,
    exit_code: 0,
  )
}

test "a comment can't cross a scene break" with scenarios {
  expect_findings(
    """
      Mara waited.

      <!-- cut

      She turned. "Who is there?

      ***

      She left.

      -->
      """,
    """
      a.md:1:1: scene 1: past tense, not first person
      a.md:5:13: quote: this quotation is never closed
          "Who is there?
      a.md:9:1: scene 2: past tense, not first person
      """,
    exit_code: 1,
  )
}

test "a passage with only comments has no prose" with scenarios {
  expect_findings(
    """
      Mara waited.

      <!-- slips: present -->

      <!-- The dream goes here. -->

      <!-- slips: end -->

      She left.
      """,
    """
      a.md:1:1: scene 1: past tense, not first person
      a.md:3:1: note: this note has no passage
          <!-- slips: present -->
      """,
    exit_code: 1,
  )
}

test "a comment on a line of its own doesn't part a speech in a block quote" with scenarios {
  expect_findings(
    """
      Mara read the letter.

      > "I am at the mill, and
      > <!-- Which mill? -->
      > I am cold.

      <!-- Cut the rest? -->

      > "Come soon."

      She folded it.
      """,
    """
      a.md:1:1: scene 1: past tense, not first person
      """,
    exit_code: 0,
  )
}

test "a comment before a note unmakes the note, and so can make a break" with scenarios {
  expect_findings(
    """
      She sat.

      <!-- slips: past --> ***

      She ran.

      <!-- cut? --><!-- slips: past --> ***

      I go.
      """,
    """
      a.md:1:1: scene 1: past tense, not first person
      a.md:3:1: note: this note can't be read
          <!-- slips: past --> ***
      a.md:9:1: scene 2: present tense, first person
      """,
    exit_code: 1,
  )
}
