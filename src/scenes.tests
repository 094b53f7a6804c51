test "a scene runs from one break to the next" {
  expect find(["One.", "***", "Two.", "Three."])
    == [Span { from: 0, to: 1 }, Span { from: 1, to: 4 }]
  expect find(["# Title", "One."]) == [Span { from: 0, to: 2 }]
  expect find([]).is_empty()
}

// ---- Which lines are breaks ----

test "ornaments and headings are breaks" {
  expect is_break(
    each(
      "***\n",
      "  * * *\r\n",
      "---",
      "#",
      "~ ~ ~",
      "⁂",
      "<hr>",
      "# The Ferry",
      "### 2",
      "Chapter 12",
      "CHAPTER IV. The Ferry",
      "Part Two: Home",
      "Chapter Twenty-One",
      "Scene 2 — Dusk",
      "Epilogue",
    )
  )
}

test "a titled epilogue, a large number, odd spaces and a row of stars all make breaks" {
  expect is_break(
    each("Epilogue: Home", "Chapter One Hundred", "Chapter\u{a0}2", "#\tTitle", "✦ ✦ ✦")
  )
}

test "a row of any rule, shape, star or flower is a break" {
  code = each(0x2500..=0x274b)
  if 0x2600 <= code < 0x2722 { return }

  ornament = Char.of(u32(code)) else panic("it's a character")
  expect is_break("{ornament} {ornament} {ornament}")
}

test "prose isn't a break" {
  expect not is_break(
    each(
      "",
      " \n",
      "...",
      "*No.*",
      "\"***\"",
      "#blessed, she typed.",
      "Part of her wanted to go.",
      "Chapter 3 was the worst.",
      "Chapter 3 Tom wrote by himself.",
      "Chapter 3 Tom—wrote",
      "Chapter 3, The Ferry",
      "Chapter 3 ?",
      "Part I of the Plan",
      "Part and The Whole",
      "Part — One Whole",
      "Chapter The Ferry",
      "<center>She left.</center>",
      "<center></center>",
      "<center>* * *",
      "chapter 3.",
      "Part",
      "Part - of it",
      "Part and parcel.",
      "Prologue to a disaster, she thought.",
      "interlude. She left.",
      "Epilogue-like, it ended.",
      "👍",
    )
  )
}

test "a backslash is only part of a row if an ornament follows it" {
  expect is_break(each(`\* \* \*`, `\***`, `\#`))
  expect not is_break(each(`\`, `\ * *`, `* * *\`, `\\*`, `\*No.\*`))
}

test "a bold line is a break only if all of it is bold, and it would be a heading" {
  expect is_break(each("**Chapter 2**", "__Epilogue__", "**Chapter 2:** **Home**", "**Epilogue **"))
  expect not is_break(
    each(
      "**Part of me wanted to go.**",
      "**Chapter 2.** She left.",
      "**Chapter 2.** She left. **Now.**",
      "**Chapter 2",
      "**Chapter 2__",
      "*Chapter 2*",
      "***Chapter 2***",
    )
  )
}

// ---- Comments in a break's line ----

// Breaks of every kind, and lines that come close.
const near_breaks: List<Str> = [
  "* * *",
  `\*\*\*`,
  "#",
  "## The Ferry",
  "Chapter 2",
  "Chapter 2 The Ferry",
  "Part Two: home",
  "epilogue",
  "**Chapter 2**",
  "<center>---</center>",
  "<hr>",
  "",
  "> ***",
  "Chapter",
  "#blessed",
  "Chapter 2 was the worst.",
  "Part of her left.",
  "She left.",
]

const wordings: List<Str> = [
  " ", "rename", "Rename", "2", "I", ": ", ". ", "***", "#", "**", "\"", "<!--", "</center>",
]

test "comments that begin and end in a line never make or unmake a break" (
  added: List<(u8, List<u8>)>,
) {
  line = each(near_breaks)
  var commented = ""
  for at in 0..=line.size {
    for (place, picks) in added {
      if place % (line.size + 1) == at {
        commented.add("<!--{picks.map(pick => wordings[pick % wordings.size]).join("")} -->")
      }
    }

    commented.add(line[at..].first_bytes(1))
  }

  expect is_break(commented + each("", "\n", "\r\n")) == is_break(line)
}

test "a note's line has no comment, so it's never a break" {
  expect not is_break(each("<!-- slips: past --> ***", "<!-- slips: past --> Chapter 2"))
  expect is_break("*** <!-- slips: past -->")
}
