// These tests run the real main on a simulated machine.
import server/scenarios { CommandResult, run_command, write_file }

fn with_tool(scene: fn()) {
  scenarios.run(main, autostart: false, files: [("one.md", "She left.\n***\nI wait.\n")], scene)
}

test "scenes are listed" with scenarios {
  with_tool(() => {
    expect run_command("one.md") == CommandResult {
      stdout: "one.md:1:1: scene 1: past tense, not first person\none.md:3:1: scene 2: present tense, first person\n",
    }

    expect run_command("-", input: "") == CommandResult {}
  })
}

test "a broken quotation gives exit code 1" with scenarios {
  with_tool(() => {
    result = run_command("- one.md", input: "\u{feff}\"Go.")
    expect result.exit_code == 1
    expect result.stdout.contains("-:1:1: quote: this quotation is never closed\n    \"Go.\n")
    expect run_command("lost.md -", input: "\"Go.").exit_code == 2
  })
}

test "--sustained sets how long a slip has to be" with scenarios {
  with_tool(() => {
    chapter = "She ran. She hid. She waits."
    expect run_command("-", input: chapter).exit_code == 0
    expect run_command("--sustained 1 -", input: chapter).exit_code == 1
    expect run_command("--sustained 0 -", input: chapter).exit_code == 2
  })
}

test "--verbs adds to the verbs that are known" with scenarios {
  with_tool(() => {
    write_file("old.txt", "smite smites smote smitten\n")
    write_file("bad.txt", "walk\nsmite smote\n")
    expect run_command("-", input: "He smote it.").stdout.contains("tense unknown")
    expect run_command("--verbs old.txt -", input: "He smote it.").stdout.contains("past tense")
    expect run_command("--verbs old.txt --verbs bad.txt one.md") == CommandResult {
      exit_code: 2,
      stderr: "slips: bad.txt:2: expected one regular verb, or four forms as in: go goes went gone\n",
    }
  })
}

test "--voices lists the passages and judges nothing" with scenarios {
  with_tool(() => {
    expect run_command("--voices -", input: `He said, "Go.`)
      == CommandResult { stdout: "-:1:1: narration: [He said, ]\n-:1:10: speech: [\"Go.]\n" }
  })
}

test "a chapter that can't be read doesn't stop the others" with scenarios {
  with_tool(() => {
    expect run_command("lost.md one.md") == CommandResult {
      exit_code: 2,
      stdout: run_command("one.md").stdout,
      stderr: "slips: \"lost.md\": no such file or folder\n",
    }
  })
}

test "other encodings are refused" with scenarios {
  with_tool(() => {
    write_file("windows.txt", [0x93, 'H', 'i', 0x94])
    write_file("wide.txt", ['H', 0, 'i', 0])
    name = each("windows.txt", "wide.txt")
    expect run_command(name)
      == CommandResult { exit_code: 2, stderr: "slips: \"{name}\": not plain text in UTF-8\n" }
  })
}

test "a chapter has to be named" with scenarios {
  with_tool(() => {
    expect run_command("").exit_code == 2
    expect run_command("--help").stdout.contains("usage")
  })
}
