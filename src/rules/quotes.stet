// The terms in which the claims say what a scene's speech and its faults have to be.
part of quotes

// Whether each sure mark is speech, and so is all that follows an opening one, as far as the next
// mark or the end of its paragraph.
spec fn is_heard(speech: [Span], found: [Mark], index: Int) -> Bool {
  mark = found.get(index) else return false
  to = if mark.role is :opens {
    min(found.get(index + 1)?.at else mark.paragraph.to, mark.paragraph.to)
  } else {
    mark.at + 1
  }

  mark.role is not :opens | :closes | :either
    or any span in speech { span.from <= mark.at and to <= span.to }
}

// Whether the span runs from a mark through a later one of its family, or up to one that reopens
// it.
spec fn is_enclosed(span: Span, found: [Mark]) -> Bool {
  any opener in found {
    opener.at == span.from and opener.role is :opens | :either | :may_open and any last in found {
      last.family == opener.family
        and last.at > opener.at
        and ((span.to == last.at + 1
            and last.paragraph == opener.paragraph
            and last.role is not :opens | :may_open)
          or (span.to == last.at and last.role is :opens | :either | :may_open))
    }
  }
}

// Whether each speech has marks at both ends, or else is reported.
spec fn Quotations.hide_no_break(self, found: [Mark]) -> Bool {
  every span in @speech {
    is_enclosed(span, found) or any fault in @faults { fault.quotation == span }
  }
}

// Whether each fault is at a mark, inside the text that it cites, and in speech.
spec fn Quotations.point_to(self, found: [Mark]) -> Bool {
  every fault in @faults {
    (any mark in found { mark.at == fault.at })
      and fault.quotation.from <= fault.at < fault.quotation.to
      and any span in @speech { span.includes(fault.quotation) }
  }
}

// Whether two double marks open and close in one paragraph, with only single marks between them.
spec fn is_pair(found: [Mark], first: Int, last: Int) -> Bool {
  0 <= first < last < found.size
    and found[first].family is :double
    and found[first].role is :opens
    and found[last].family is :double
    and found[last].role is :closes
    and (every index in first..=last { found[index].paragraph == found[first].paragraph })
    and every between in first + 1..last { found[between].family is :single }
}

// Whether every double mark is one of a pair, and every single one could be an apostrophe.
spec fn is_tidy(found: [Mark]) -> Bool {
  every index, mark in found {
    not mark.is_backwards
      and if mark.family is :single {
        mark.role is :may_open | :may_close | :may_elide
      } else {
        any other in 0..found.size { is_pair(found, index, other) or is_pair(found, other, index) }
      }
  }
}

// Whether each pair that opens before found[next] has closed, and is a speech.
spec fn Quotations.has_pairs(self, found: [Mark], next: Int) -> Bool {
  every first in 0..next {
    every last in 0..found.size {
      if is_pair(found, first, last) {
        last < next and any span in @speech {
          span.from == found[first].at and span.to == found[last].at + 1
        }
      }
    }
  }
}

// Whether nothing is called broken, and nothing is speech except a pair and what's between it.
spec fn Quotations.are_only_pairs(self, found: [Mark]) -> Bool {
  @faults.is_empty() and every span in @speech {
    any first in 0..found.size {
      any last in 0..found.size {
        is_pair(found, first, last)
          and span.from == found[first].at
          and span.to == found[last].at + 1
      }
    }
  }
}

// Whether a paragraph could be the last of a speech that has no sure mark, as this one could:
// 'Till then', he said.
spec fn may_end_long_speech(found: [Mark]) -> Bool {
  any first in 0..found.size {
    found[first].begins_paragraph
      and found[first].role is :may_open
      and any last in first + 1..found.size {
        found[last].family is :single
          and found[last].paragraph == found[first].paragraph
          and found[last].role is :may_close | :may_elide
      }
  }
}
