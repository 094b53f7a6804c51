import ./paragraphs
import ./stories { Marks }

// Puts the speech in square brackets, and each fault's name after the mark at fault. A / in the
// scene stands for a break between paragraphs, unless it's in a tag.
fn marked(scene: Str) -> Text {
  text = scene.replace("/", "\n\n").replace("<\n\n", "</").char_list()
  quotations = find(text, paragraphs.find(text, 0))
  var shown = ""
  for at, c in text {
    if quotations.speech.any(span => span.from == at) { shown.add("[") }
    shown.push_char(c)
    for fault in quotations.faults {
      if fault.at == at { shown.add("<{fault.breakage.name}>") }
    }

    if quotations.speech.any(span => span.to == at + 1) { shown.add("]") }
  }

  shown.replace("\n\n", "/")
}

// ---- Which way a mark faces ----

test "speech is found between straight or curly marks" {
  expect marked(`"Go," she said. "Now."`) == `["Go,"] she said. ["Now."]`
  expect marked(`“Go,” she said. “Now."`) == `[“Go,”] she said. [“Now."]`
  expect marked(`She said,"Go."He went.`) == `She said,["Go."]He went.`
  expect marked(`A sign ("Keep Out") hung there.`) == `A sign (["Keep Out"]) hung there.`
}

test "speech is found between single marks" {
  expect marked(`'Go,' she said. ‘Don’t stop.’`) == `['Go,'] she said. [‘Don’t stop.’]`
  expect marked(`'Is it?' he said, 'and why?'`) == `['Is it?'] he said, ['and why?']`
  expect marked(`'One./'Twas two.' He sat.`) == `['One./]['Twas two.'] He sat.`
  expect marked(`'Cause I said so,' she said.`) == `['Cause I said so,'] she said.`
}

test "a mark beside a dash or dots still opens or closes its speech" {
  expect marked(`"Wait"—he turned—"go."`) == `["Wait"]—he turned—["go."]`
  expect marked(`"But—" "—no." "...Yes?"`) == `["But—"] ["—no."] ["...Yes?"]`
}

test "a mark with no space on either side is judged by its neighbours" {
  expect marked(`"Go. He turned—"Now."`) == `["<unclosed>Go. He turned—]["Now."]`
  expect marked(`Go"—he turned.`) == `[Go"<unopened>]—he turned.`
  expect marked(`He said,'Go.'`) == `He said,['Go.']`
}

test "a curly mark is judged by its curl where its neighbours mislead" {
  expect marked("He saw an ’orrible thing.") == "He saw an ’orrible thing."
  expect marked("He said, ‘ Go.’") == "He said, [‘ Go.’]"
}

test "markup beside a mark is looked past" {
  expect marked(`<i>'Go,'</i> he said of _Argo_'s crew.`)
    == `<i>['Go,']</i> he said of _Argo_'s crew.`
  expect marked(`"*One.*/*"Two."*`) == `["*One.*/*]["Two."]*`
}

test "inches aren't quotation marks" {
  expect marked(`A 12" record.`) == `A 12" record.`
  expect marked(`"A 12" record," he said.`) == `["A 12" record,"] he said.`
  expect marked(`"Room 101" and "102"`) == `["Room 101"] and ["102"]`
}

// ---- Broken quotations ----

test "an unclosed quotation ends at the next one, or with its paragraph" {
  expect marked(`"Go, she said. "Now."`) == `["<unclosed>Go, she said. ]["Now."]`
  expect marked(`"Go./He went. "Bye."`) == `["<unclosed>Go.]/He went. ["Bye."]`
  expect marked(`"`) == `["<unclosed>]`
}

test "an unopened quotation reaches back to the last one, or to the start of its paragraph" {
  expect marked(`He sat./Go," she said.`) == `He sat./[Go,"<unopened>] she said.`
  expect marked(`"Go," she said. Now."`) == `["Go,"][ she said. Now."<unopened>]`
}

test "an unclosed or unopened quotation in single marks is reported" {
  expect marked(`'It's the boys' dog, he said.`) == `['<unclosed>It's the boys' dog, he said.]`
  expect marked(`'Go, she said. 'Now.'`) == `['<unclosed>Go, she said. ]['Now.']`
  expect marked(`Go,' she said.`) == `[Go,'<unopened>] she said.`
}

test "a quotation that closes with the wrong kind of mark ends there" {
  expect marked(`"Go,' she said. "Now."`) == `["<mismatched>Go,'] she said. ["Now."]`
  expect marked(`'Go," she said./'No.'`) == `['<mismatched>Go,"] she said./['No.']`
  expect marked(`"He said, 'Go.' So I went.`) == `["<unclosed>He said, 'Go.' So I went.]`
}

test "a mark that curls the wrong way still does its job" {
  expect marked(`“But—“ she said.`) == `[“But—“<backwards>] she said.`
  expect marked(`”Go,” she said.`) == `[”<backwards>Go,”] she said.`
}

test "a speech that isn't reopened is one fault, and is still speech" {
  expect marked(`"One./Two./Three." He sat.`) == `["<not_reopened>One./Two./Three."] He sat.`
}

test "an unclosed quotation doesn't take the closing mark of a later speech in dialect" {
  expect marked(`'Go./He sat./'Tis so.'`) == `['<unclosed>Go.]/He sat./['Tis so.']`
  expect marked(`'Go./Get 'em.'`) == `['<not_reopened>Go./Get 'em.']`
}

test "a forgotten mark is still found where wrapped text breaks inside a sentence" {
  words = each("He said,", "He said", "He sang 'so'")
  expect marked("Dusk./“Go. {words}\n“Now.”") == "Dusk./[“<unclosed>Go. {words}\n][“Now.”]"
}

// ---- Apostrophes and dialect ----

test "apostrophes in narration are left alone" {
  narration = each(
    `She didn't see O'Brien's dog, or the boys' bikes.`,
    `'Twas the summer of '69, all rock 'n' roll and goin' nowhere.`,
    `’Tis the girls’ turn, and they’d seen ’em go to Hawai‘i.`,
    `He was 6'2" in Sam Jr.'s boots, and took off 'is 'at.`,
  )
  expect marked(narration) == narration
}

test "apostrophes don't end a speech in single marks" {
  expect marked(`'The boys' dog is goin' home,' he said.`)
    == `['The boys' dog is goin' home,'] he said.`
  expect marked(`'Get 'em off 'is 'orse,' he said.`) == `['Get 'em off 'is 'orse,'] he said.`
  expect marked(`'It's the boys' dog./'Mine too.'`) == `['It's the boys' dog./]['Mine too.']`
}

test "a word of dialect that isn't listed doesn't break a speech in single marks" {
  expect marked(`'It's an 'orrible thing, I 'member,' he said.`)
    == `['It's an 'orrible thing, I 'member,'] he said.`
}

test "James' doesn't end a speech in single marks, any more than Tom's does" {
  expect marked(`'It is James' dog. I am cold./'I go.'`)
    == `['It is James' dog. I am cold./]['I go.']`
  expect marked(`'It's the Smiths' dog, he said.`) == `['<unclosed>It's the Smiths' dog, he said.]`
  expect marked(`'I like rock 'n' roll./'I go.'`) == `['I like rock 'n' roll./]['I go.']`
}

test "a mark after an s closes a speech if it can't be a possessive" {
  expect marked(`He said, 'no dogs'. She sat.`) == `He said, ['no dogs']. She sat.`
  expect marked(`'No dogs' he said.`) == `['No dogs'] he said.`
}

test "a mark after an s closes a speech if a verb or a new sentence follows" {
  speech = "'I saw {each("James", "the Smiths", "dogs")}'"
  rest = each("said the boy.", "was all he said.", "She left.")
  expect marked("{speech} {rest}") == "[{speech}] {rest}"
}

test "a title that ends in s isn't a possessive" {
  title = each("Jaws", "Lord of the Flies", "Gulliver's Travels", "The 39 Steps", "*Sons & Lovers*")
  expect marked("'{title}' was on./'Go.'") == "['{title}'] was on./['Go.']"
}

test "a dash doesn't make a remark look like a title" {
  speech = "'So{each("—", "--")}old James' dog."
  expect marked("{speech}/'Yes.'") == "[{speech}/]['Yes.']"
}

test "a speech may end in a word like in or again, with its punctuation outside" {
  expect marked(`'Come in', he said.`) == `['Come in'], he said.`
  expect marked(`He said, 'Not again'. She sat.`) == `He said, ['Not again']. She sat.`
}

test "a speech is the same whichever side of its closing mark the punctuation is on" {
  (open, close) = each(("'", "'"), ("‘", "’"), ("\"", "\""), ("“", "”"))
  word = each("in", "again", "rain", "certain", "thin", "win", "Robin", "dogs", "James", "so", "12")
  (stop, rest) = each((",", " he said."), (",", " said the boy."), (".", " He sat."))
  speech = "{open}I say {word}{close}"
  expect marked("{speech}{stop}{rest}") == "[{speech}]{stop}{rest}"
}

test "an attribution after a comma shows that a speech has ended, whatever its last word" {
  speech = "'I say {each("begin", "cousin", "goin", "o", "an")}'"
  expect marked("{speech}, he said.") == "[{speech}], he said."
}

// ---- Phrases that are quoted in passing ----

test "a phrase that's quoted in passing needs no punctuation" {
  expect marked(`The 'magic' was the boys' idea.`) == `The ['magic'] was the boys' idea.`
  expect marked(`His 'friends' and 'allies' left.`) == `His ['friends'] and ['allies'] left.`
  expect marked(`His 'friends' took the boys' dog.`) == `His ['friends'] took the boys' dog.`
  expect marked(`'Ten Green Bottles' ended.`) == `['Ten Green Bottles'] ended.`
}

test "a word that's quoted in passing isn't dialect, and doesn't hide a forgotten mark" {
  expect marked(`'Go. The 'magic' was gone.`) == `['<unclosed>Go. The ]['magic'] was gone.`
  expect marked(`The 'magic and his 'friends' left.`)
    == `The ['<unclosed>magic and his ]['friends'] left.`
  expect marked(`'Twas his 'magic' hat.`) == `'Twas his ['magic'] hat.`
  expect marked(`'Twas his 'friends' again. 'Go.'`) == `'Twas his ['friends'] again. ['Go.']`
}

const plain_words: List<Str> = [
  "is", "as", "at", "and", "air", "old", "all", "it", "eat", "arm", "ear",
]

test "a phrase is quoted alike in single and double marks, whichever plain word begins it" {
  (open, close) = each(("'", "'"), ("‘", "’"), ("\"", "\""))
  phrase = "{open}{each(plain_words)}{each(" is so,", "'s so.", " 'is 'at!", " *so*?")}{close}"
  before = each("He said", "He took 'em and said", "He took 'is hat./He said")
  expect marked("{before} {phrase} He left.") == "{before} [{phrase}] He left."
}

test "of several marks before plain words, the first since the last quotation opens" {
  expect marked(`He took 'is hat 'and left.'`) == `He took ['is hat 'and left.']`
  speech = each(`"Go."`, `'Go.'`, `'Tis so.'`)
  expect marked("He took 'is hat. {speech} It was 'old news.'")
    == "He took 'is hat. [{speech}] It was ['old news.']"
}

test "a phrase that begins with a plain word may have a quotation inside it" {
  expect marked(`He said 'it was "so"' and left.`) == `He said ['it was "so"'] and left.`
}

test "a mark before a plain word opens only if a closing mark has no other opener" {
  expect marked(`He took 'is hat. 'Tis so.'`) == `He took 'is hat. ['Tis so.']`
  expect marked(`'Tis 'is hat.'`) == `['Tis 'is hat.']`
  expect marked(`'Go./Take 'is hat.'`) == `['<not_reopened>Go./Take 'is hat.']`
  expect marked(`He took 'is hat and the boys' dog.`) == `He took 'is hat and the boys' dog.`
}

test "a closing mark is reported as never opened if no mark before a plain word can open it" {
  (before, broken) = each(
    ("", "Get 'em out,'"),
    ("", "Wash your 'ands,'"),
    ("", "He took ’is hat,’"),
    ("", "He took 'is hat,\""),
    ("He took 'is hat./", "Go,'"),
  )
  expect marked("{before}{broken} he said.") == "{before}[{broken}<unopened>] he said."
  expect marked(`He took 'is hat. 'Go.' Now.'`) == `He took 'is hat. ['Go.'][ Now.'<unopened>]`
  expect marked(`It was 'old news.' Now.'`) == `It was ['old news.'][ Now.'<unopened>]`
}

// ---- Speeches that span paragraphs ----

test "a speech goes on in a paragraph that opens with a mark" {
  expect marked(`"One./"Two./"Three," he said.`) == `["One./]["Two./]["Three,"] he said.`
  expect marked("“One.\n“Two.”") == "[“One.\n][“Two.”]"
  expect marked(`"One./"Two.`) == `["One./]["<unclosed>Two.]`
  expect marked(`"One./He sat./"Two."`) == `["<unclosed>One.]/He sat./["Two."]`
}

test "a speech only goes on with a mark of its own kind" {
  expect marked(`"One./'Two.'`) == `["<unclosed>One.]/['Two.']`
}

test "a speech can go on in the next line, where other paragraphs have blank lines" {
  expect marked("Dusk./“One.\n“Two.”") == "Dusk./[“One.\n][“Two.”]"
  expect marked("Dusk./“One.\nHe sat.\n“Two.”") == "Dusk./[“<unclosed>One.\nHe sat.\n][“Two.”]"
}

test "a speech can go on in the next line after a quotation, or after a colon" {
  expect marked("Dusk./“He said, ‘Go.’\n“I went.”") == "Dusk./[“He said, ‘Go.’\n][“I went.”]"
  expect marked("Dusk./“Listen:\n“I went.”") == "Dusk./[“Listen:\n][“I went.”]"
}

test "a speech goes on however its paragraph ends, with a blank line after it or without" {
  (open, close, inner) = each(("\"", "\"", "'"), ("“", "”", "’"), ("'", "'", "\""))
  stop = each(".", "?", "!", "…", ":", ";", "—", "--")
  first = each(
    "So{stop}",
    "*So{stop}*",
    "<i>So</i>{stop}",
    "(So{stop})",
    "So {inner.replace("’", "‘")}go{stop}{inner}",
  )
  gap = each("/", "\n", "\r\n", "  \n")
  expect marked("Dusk./{open}{first}{gap}{open}Two.{close}")
    == "Dusk./[{open}{first}{gap}][{open}Two.{close}]"
}

test "a speech doesn't go on if its attributions show that it ended" {
  expect marked(`"Go, she said./"No."`) == `["<unclosed>Go, she said.]/["No."]`
  expect marked(`"Why?/"Because," Bo replied.`) == `["<unclosed>Why?]/["Because,"] Bo replied.`
  expect marked(`"Hi," said Al. "Well?/"No," Bo said.`)
    == `["Hi,"] said Al. ["<unclosed>Well?]/["No,"] Bo said.`
  expect marked(`"Hi," I said. "Well?/"No," he said.`)
    == `["Hi,"] I said. ["<unclosed>Well?]/["No,"] he said.`
}

test "a speech goes on if its attributions could be one speaker's" {
  speaker = each("Al", "he")
  expect not marked(`"Hi," said Al. "Well./"So," ` + speaker + " said.").contains("<")
  expect not marked(`"Hi," he said. "Well./"So," said Al.`).contains("<")
  expect not marked(`"Hi," said Bo./"One./"So," ` + speaker + " said.").contains("<")
  expect not marked(`"Well, she said it was./"So I went."`).contains("<")
}

test "a title such as Mr doesn't make a second speaker" {
  expect not marked(`"Hi," said Mr Lee. "Well./"So," Lee said.`).contains("<")
}

test "marks are read alike whether an attribution has Mr. or a rank" {
  title = each("Det", "Insp", "Supt", "Maj", "Cpl", "Pvt")
  scene = each(`"Hi," said Mr. Lee. "Well./"So," Lee said.`, `"Well, said Mr. Lee to me./"So."`)
  expect marked(scene.replace("Mr", title)) == marked(scene).replace("Mr", title)
}

// ---- Speeches that span paragraphs and begin with a clipped word ----

test "a speech that spans paragraphs may begin with any clipped word or a number" {
  (open, close) = each(("'", "'"), ("‘", "’"))
  first = "{open}{each("Course", "Tis", "em", "69")} is so."
  before = each("Dusk./", "Dusk./He sat. ", "Dusk./*Go.* ", "Dusk./(Go!) ")
  (gap, middle) = each(("/", "Two."), ("/", "Twas two."), ("\n", "Two."))
  expect marked("{before}{first}{gap}{open}{middle}/{open}Three,{close} he said.")
    == "{before}[{first}{gap}][{open}{middle}/][{open}Three,{close}] he said."
}

test "a long speech that begins with a clipped word may be introduced, and may end in any way" {
  expect marked(`He said, 'Course I am./'Yes.'`) == `He said, ['Course I am./]['Yes.']`
  expect marked(`'Course I am./'Till then', he said.`) == `['Course I am./]['Till then'], he said.`
  expect marked(`'Course I am./'Tis so.'`) == `['Course I am./]['Tis so.']`
  expect marked(`'Course I am./'Tis the dogs'. 'Tis an 'orrible day.'`)
    == `['Course I am./]['Tis the dogs']. ['Tis an 'orrible day.']`
  expect marked(`'Course I am./'Tis so." 'Tis the dogs'. 'Tis an 'orrible day.'`)
    == `['Course I am./]['Tis so." 'Tis the dogs']. ['Tis an 'orrible day.']`
}

test "a clipped word doesn't open the next paragraph's speech unless it begins a sentence" {
  narration = each(`He ran, 'cause he could.`, `It was June—'69.`, `He met 'Arry.`, `’Twas late.`)
  expect marked("{narration}/'Go.'") == "{narration}/['Go.']"
}

test "of several clipped words, the first that could begin the speech does" {
  before = each(`'Twas late, she said. `, `'Twas the dogs'. `, "'Twas late.\n")
  expect marked("Dusk./{before}'Course I am. 'Tis so.\n'Yes.'")
    == "Dusk./{before}['Course I am. 'Tis so.\n]['Yes.']"
}

test "narration with 'Twas is left alone if the speech after it is broken or is someone else's" {
  (before, speech) = each(
    ("", `'Go./He went.`),
    ("", `'Go./'Now.`),
    ("", `'Go," he said.`),
    ("", `‘But—‘ he said.`),
    ("", `'No,' Bo replied.`),
    ("", `'No./'Never,' Bo replied.`),
    (`'Hi,' said Al. `, `'No,' Bo said.`),
  )

  // That doesn't keep a sound speech elsewhere in the scene from being found.
  sound = `'Course I am./'Yes.'/`
  expect marked("{sound}{before}'Twas late./{speech}")
    == marked(sound) + marked("{before}’Twas late./{speech}").replace("’Twas", "'Twas")
}

test "a speech doesn't end at a mark that belongs to another quotation" {
  // A sound speech in double marks could be inside one that went on in the very next paragraph.
  (narration, speech, gap) = each(
    ("'Twas late./'Twas dark. ", `"He said 'all right,' to me."`, "/He sat./"),
    ("'Twas late./'Twas dark. He said,", `'Go.'`, "/"),
    ("'Twas late. ", "\"He told me:\n'Go.' So I went.\"", "/He sat./"),
  )
  expect marked("{narration}{speech}{gap}'Course I am./'Yes.'")
    == "{narration}[{speech}]{gap}['Course I am./]['Yes.']"
  expect marked(`'Twas late./'Cause "he said 'so,' Al." Yes.' 'Course I am./'Yes.'`)
    == `['Twas late./]['Cause "he said 'so,' Al." Yes.'] ['Course I am./]['Yes.']`
}

test "a possessive doesn't turn two paragraphs of narration into a speech" {
  owner = each("Tom's", "James'", "Mr Jones'", "the Smiths'", "<EM>old James'")
  narration = "'Twas late./'Twas {owner}{each(" hat.", ".", ", I knew.")}"
  expect marked(narration) == narration
}

test "a speech in dialect can still end after an s, if something else shows that it's one" {
  expect marked(`'Course I am./'Tis James', he said.`) == `['Course I am./]['Tis James'], he said.`
  expect marked(`'Course I am./'Go./'Tis James'.`) == `['Course I am./]['Go./]['Tis James'].`
}

// Pieces of a scene that's sound however they're put together, and then some that break it.
table Scrap    | is_sound: Bool | text: Str {
  twas         | true           | "'Twas late. "
  year         | true           | "'69 was cold. "
  tagged_twas  | true           | "'Twas late, she said. "
  plain        | true           | "He sat. "
  possessive   | true           | "It was the dogs'. "
  elided       | true           | "He was goin' by. "
  single       | true           | "'Go.' "
  by_al        | true           | "'Go,' said Al. "
  by_bo        | true           | "'No,' Bo said. "
  reply        | true           | "'No,' he replied. "
  unspaced     | true           | "He said,'Go.' "
  dialect      | true           | "'Tis an 'orrible day.' "
  double       | true           | "\"Go.\" "
  nested       | true           | "\"He said 'all right,' to me.\" "
  nested_line  | true           | "\"He told me:\n'Go.' So I went.\" "
  long         | true           | "'One./'Two.' "
  line         | true           | "\n"
  paragraph    | true           | "/"
  twas_again   | true           | "/'Twas dark. "
  single_again | true           | "/'Yes.' "
  unclosed     | false          | "'Go. "
  unopened     | false          | "Go.\" "
}

type Scraps = List<Scrap> where it.size <= 8

fn joined(scraps: [Scrap]) -> Text { scraps.map(scrap => scrap.text).join("") }

test "narration with 'Twas gains no broken quotation, whatever sound text is around it" (
  scraps: Scraps,
) {
  scene = joined(scraps.filter(scrap => scrap.is_sound))

  // There are enough blank lines that a wrapped line isn't taken for a paragraph.
  expect not marked("{"Dusk./".repeat(4)}'Twas late. {scene}").contains("<")
}

test "narration with 'Twas gains no broken quotation from a speech that goes on in the next line" {
  rest = each("It was the dogs'.", "He stood 6'.")
  expect marked("'Twas late./'Twas dark. \"One.\n\"Two.\" {rest}")
    == "'Twas late./'Twas dark. [\"One.\n][\"Two.\"] {rest}"
}

// Coarse is no clipped word, so it shows how an ordinary opening mark is read in the same place.
test "a clipped word begins a speech that spans paragraphs just where another word does" (
  before: Scraps,
  inside: Scraps,
  after: Scraps,
) {
  // Inside a speech that's still open, the mark is an apostrophe.
  opening = "Dusk./{joined(before.filter(scrap => scrap is not :unclosed))}"
  ending = "so. {joined(inside.first_items(2))}{each("/", "\n")}{joined(after)}"
  ordinary = marked("{opening}'Coarse {ending}").replace("Coarse", "Course")
  clipped = marked("{opening}'Course {ending}")

  // Then Coarse goes on with a speech from the line before, and doesn't begin one.
  if ordinary.contains("\n]['Course") { return }

  spans_paragraphs = ordinary.cut_text("['Course").1?.cut(']').1?.starts_with("[") == true
  may_end_at_possessive = ordinary.cut_text("Course").1?.contains("dogs']") == true
  if spans_paragraphs and not may_end_at_possessive and not ordinary.contains("<") {
    expect clipped.cut_text("Course").1 == ordinary.cut_text("Course").1
  }

  if ordinary.contains("'<unclosed>Course") and not ordinary.contains("]['<unclosed>Course") {
    expect not clipped.contains(">Course")
  }
}

// ---- Quotations inside a speech ----

test "a quotation inside a speech is part of it" {
  expect marked(`"He said, 'Go.'" She sat.`) == `["He said, 'Go.'"] She sat.`
  expect marked(`"'Go,' he said." She sat.`) == `["'Go,' he said."] She sat.`
  expect marked(`‘He said, “Go.” ’ She sat.`) == `[‘He said, “Go.” ’] She sat.`
  expect marked(`'He said "go"' She sat.`) == `['He said "go"'] She sat.`
  expect marked(`"'One./"'Two.'"`) == `["'One./]["'Two.'"]`
}

test "a speech that opens like a clipped word may have a quotation inside it" {
  expect marked(`'Cause he said "go" to me,' she said.`)
    == `['Cause he said "go" to me,'] she said.`
  expect marked(`'Twas night. "Go," he said.`) == `'Twas night. ["Go,"] he said.`
}

test "a quotation inside a speech can be unclosed" {
  expect marked(`"He said, 'Go." She sat.`) == `["He said, '<unclosed>Go."] She sat.`
  expect marked(`'He said "go.' She sat.`) == `['He said "<unclosed>go.'] She sat.`
  expect marked(`"'Spect so, 'Arry. I 'member."`) == `["'Spect so, 'Arry. I 'member."]`
}

test "an inner quotation may begin and end with what look like apostrophes" {
  speech = `"He said 'all "Keep out" signs' are red."`
  expect marked("{speech} He sat.") == "[{speech}] He sat."
}

// How an inner quotation is led into, and its first word. Its mark stands in place of the @.
table Start  | text: Str {
  introduced | " he said, @Go"
  in_passing | " the @old"
  plain      | " a @big"
  dialect    | ". @Tis"
  dashed     | "—@Go"
}

// What comes just before its closing mark.
table End | text: Str {
  stop    | " now."
  comma   | " dogs,"
  bare    | " red"
  number  | " 102"
  cut_off | " but—"
}

table Filler | text: Str {
  plain      | " I am"
  stop       | ". I go"
  contracted | " I didn't"
  possessive | " the boys' dog"
  elided     | " goin' by"
  clipped    | " get 'em"
}

// A quotation that's `tight` has its marks straight against those of the one inside it.
data Inner { start: Start, end: End, is_curly: Bool, is_tight: Bool, content: Content }

type Piece = words(Filler) | quotation(Inner)

type Content = List<Piece> where it.size <= 3

// Returns what's inside a quotation that has these marks.
fn written(content: [Piece], outer: Marks) -> Text {
  var text = ""
  for piece in content {
    match piece {
      :words(filler) => text.add(filler.text)
      :quotation(inner) => {
        own = outer.inner(inner.is_curly)
        (open, close) = (own.open, own.close)
        inside = written(inner.content, own)
        if inner.is_tight {
          tight = own.inner(inner.is_curly)
          text.add(" so {open}{tight.open}Go.{tight.close}{inside} {tight.open}Go.{tight.close}")
        } else {
          text.add(inner.start.text.replace("@", open) + inside + inner.end.text)
        }

        text.add("{close} so")
      }
    }
  }

  text
}

test "quotations that alternate to any depth are one speech, which only its own marks can break" (
  outer: Marks,
  first: Inner,
  rest: Content,
) {
  (open, close) = (outer.open, outer.close)
  speech = "{open}So{written([Piece.quotation(first)] + rest, outer)}."
  expect marked("{speech}{close} He sat. {speech}{close}")
    == "[{speech}{close}] He sat. [{speech}{close}]"
  expect marked("{speech}/{speech}{close} He sat.") == "[{speech}/][{speech}{close}] He sat."

  unclosed = "[{open}<unclosed>{speech.trim_prefix(open)}"
  expect marked("{speech}/He sat.") == "{unclosed}]/He sat."
  expect marked("{speech} {open}Go.{close}") == "{unclosed} ][{open}Go.{close}]"
}

test "a speech with quotations to any depth may begin with a clipped word" (
  first: Inner,
  rest: Content,
) {
  speech = "'Course{written([Piece.quotation(first)] + rest, :straight_single)}."
  expect marked("{speech}' He sat.") == "[{speech}'] He sat."
  expect marked("{speech}/'Yes.' He sat.") == "[{speech}/]['Yes.'] He sat."
}

test "all of a deep speech's marks may come together" {
  (opening, closing) =
    each((`"'"`, `"'"`), (`'"'"'`, `'"'"'`), ("“‘“‘", "’”’”"), ("“ ‘ “", "” ’ ”"))
  expect marked("{opening}Go.{closing} He sat.") == "[{opening}Go.{closing}] He sat."
}

test "an inner quotation that doesn't close in its paragraph hides no mark" {
  expect marked(`"He said, 'It says "Go." So."`)
    == `["<unclosed>He said, 'It says ]["Go."][ So."<unopened>]`
  expect marked(`"He said, 'It says "Go./"'Now.'"`)
    == `["<unclosed>He said, 'It says ]["Go./]["'Now.'"]`
  expect marked(`"He said, 'It says "Go.' So."`) == `["<unclosed>He said, 'It says ]["Go.' So."]`
}

test "apostrophes on both sides of a speech don't put it inside one that was left open" {
  open = each("Get 'em.", "It's 'magic' to me.", "'Tis late.", "An 'orrible day.")
  rest = each("the boys' dog.", "goin' by.", "the dogs'.")
  expect marked("\"{open} \"Go,\" he said of {rest}")
    == "[\"<unclosed>{open} ][\"Go,\"] he said of {rest}"
}

test "a later quotation that opens like a clipped word doesn't put a speech inside an open one" {
  (before, later) = each(("", "'Tis so.'"), ("He said ", "'all right.'"))
  expect marked("\"Get 'em. \"Go.\" {before}{later}")
    == "[\"<unclosed>Get 'em. ][\"Go.\"] {before}[{later}]"
}

test "a mark that's never opened isn't hidden by a sound speech after it" {
  expect marked(`An 'orrible day." "Say 'go.'" It was James'.`)
    == `An ['<mismatched>orrible day."] ["Say 'go.'"] It was James'.`
}

test "a deep quotation doesn't make a speech take in the narration after it" {
  expect marked(`His 'friends' left. "Say 'go.'" It was James'.`)
    == `His ['friends'] left. ["Say 'go.'"] It was James'.`
  expect marked(`'Jaws' opened. "Say 'go.'" He said 'all right.'`)
    == `['Jaws'] opened. ["Say 'go.'"] He said ['all right.']`
  expect marked(`"He said, 'Go—"—he turned—"—now.' So."`)
    == `["He said, '<unclosed>Go—"]—he turned—["—now.' So."]`
}
