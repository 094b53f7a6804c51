// The verbs of speaking. Any form of them can make a tag (tags.stet), which bears on a scene's
// person. Only some forms make an attribution (attributions.stet), which bears on its marks.

// Which of a verb's forms make an attribution.
type Kind =
  | basic     // all three
  | common    // the -s form and the past
  | replying  // the same, and they show that the speaker has changed
  | tag_only  // none

// Each is named by its base form.
table Verb | s_form: Str | past: Str   | kind: Kind {
  say      | "says"      | "said"      | :basic
  ask      | "asks"      | "asked"     | :basic
  reply    | "replies"   | "replied"   | :replying
  answer   | "answers"   | "answered"  | :replying
  retort   | "retorts"   | "retorted"  | :replying
  whisper  | "whispers"  | "whispered" | :common
  shout    | "shouts"    | "shouted"   | :common
  mutter   | "mutters"   | "muttered"  | :common
  murmur   | "murmurs"   | "murmured"  | :common
  cry      | "cries"     | "cried"     | :common
  call     | "calls"     | "called"    | :common
  snap     | "snaps"     | "snapped"   | :common
  yell     | "yells"     | "yelled"    | :common
  add      | "adds"      | "added"     | :tag_only
  insist   | "insists"   | "insisted"  | :tag_only
  explain  | "explains"  | "explained" | :tag_only
  continue | "continues" | "continued" | :tag_only
  agree    | "agrees"    | "agreed"    | :tag_only
  admit    | "admits"    | "admitted"  | :tag_only
  repeat   | "repeats"   | "repeated"  | :tag_only
  suggest  | "suggests"  | "suggested" | :tag_only
  demand   | "demands"   | "demanded"  | :tag_only
  offer    | "offers"    | "offered"   | :tag_only
  remark   | "remarks"   | "remarked"  | :tag_only
}

data Form { kind: Kind, is_base: Bool }

fn all_forms() -> Map<Text, Form> {
  var all = Map<Text, Form>()
  for verb in Verb.all {
    all[verb.name] = Form { kind: verb.kind, is_base: true }
    all[verb.s_form] = Form { kind: verb.kind, is_base: false }
    all[verb.past] = Form { kind: verb.kind, is_base: false }
  }

  all
}

const forms = all_forms()

pub fn makes_tag(word: Str) -> Bool { forms.has(word) }

pub fn makes_attribution(word: Str) -> Bool {
  form = forms.get(word) else return false
  form.kind is :basic or (form.kind is :replying | :common and not form.is_base)
}

// Whether a verb that makes an attribution shows that its speaker is answering someone else.
pub fn is_reply(word: Str) -> Bool { forms.get(word)?.kind == :replying }

// Whether the word is too surely a verb to follow a possessive, as "calls" isn't in: the boys'
// calls
pub fn is_never_owned(word: Str) -> Bool {
  forms.get(word) == Form { kind: :basic, is_base: false }
}

expect ["say", "says", "replied", "yells"].all(word => makes_attribution(word))
expect not ["reply", "yell", "added", "ran"].any(word => makes_attribution(word))
expect is_never_owned("asks") and not is_never_owned("ask") and not is_never_owned("calls")
