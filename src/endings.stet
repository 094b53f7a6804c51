// Follows one quotation from its opening mark, to see how it ends within its paragraph.
part of quotes

// The numbers are indexes of marks.
type Ending =
  | closed(Size)
  | interrupted(Size)  // by another opening mark
  | left_open(next: Size)

// A mark that could be an apostrophe, but closes the quotation unless a sure one does.
data Fallback { closer: Size, standing: Standing }

type Standing =
  | weak         // as in boys', which gives way to a firm one
  | firm         // as in magic'
  | before_nest  // A nest has followed it, which may be a later speech. So even 'Tis confirms it.

fn fall_back(fallback: Fallback?, otherwise: Ending) -> Ending {
  if fallback is some(it) { :closed(it.closer) } else { otherwise }
}

// Marks of the other family are inside the quotation, so they're passed over. So are those of its
// own family that they enclose.
fn ending(found: [Mark], nests: [Nest?], first: Size) -> Ending {
  claim match result {
    :closed(closer) => first < closer < found.size
      and found[closer].family == found[first].family
      and found[closer].paragraph == found[first].paragraph
      and found[closer].role is not :opens | :may_open
    :interrupted(next) =>
      first < next < found.size and found[next].paragraph == found[first].paragraph
    :left_open(next) => first < next <= found.size
      and found[next - 1].paragraph == found[first].paragraph
      and (next == found.size or found[next].paragraph != found[first].paragraph)
  }

  claim every last in 0..found.size {
    if is_pair(found, first, last) { result is :closed(closer) and closer == last }
  }

  opener = found[first]
  var fallback: Fallback? = none, next: Size = first + 1
  while next < found.size and found[next].paragraph == opener.paragraph {
    mark = found[next]
    if mark.family != opener.family {
      next += 1
      continue
    }

    if mark.role is not :closes and nesting.skip_inner(found, nests, first, next) is some(after) {
      if edit fallback is some(it) { it.standing = :before_nest }
      next = after
      continue
    }

    match marks.effect_on(opener, found, next) {
      :closes => return :closed(next)
      :may_close => if fallback is none or fallback?.standing == :weak {
        fallback = Fallback { closer: next, standing: :firm }
      }
      :may_elide => if fallback is none and opener.is_mid_sentence {
        fallback = Fallback { closer: next, standing: :weak }
      }
      :interrupts => return fall_back(fallback, :interrupted(next))
      :dialect => if fallback is some(it) { return :closed(it.closer) }
      :may_interrupt => if fallback is some(it) and it.standing is :before_nest {
        return :closed(it.closer)
      }
      :nothing => {}
    }

    next += 1
  }

  fall_back(fallback, :left_open(next))
}
