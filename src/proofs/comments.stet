// Why positions can be worked out from the last comment before them.
part of comments

proof fn sizes_add_up(taken: [Comment]) {
  require are_placed(taken)

  claim taken.sum(comment => comment.text.size)
    == if taken.last() is some(last) { last.end() - last.at } else { 0 }

  if not taken.is_empty() { sizes_add_up(taken[..taken.size - 1]) }
}

proof fn merged_size(left: [Char], taken: [Comment]) {
  require are_placed(taken) and omissions.are_in_order(taken, left.size)

  claim omissions.merged(left, taken, c => c).size
    == left.size + if taken.last() is some(last) { last.end() - last.at } else { 0 }

  if taken.last() is some(last) { merged_size(left[..last.at], taken[..taken.size - 1]) }
}

// `count` comments come before `at`.
proof fn is_past_comments(left: [Char], taken: [Comment], count: Int, at: Int) {
  require are_placed(taken) and omissions.are_in_order(taken, left.size)
  require 0 <= at < left.size and 0 <= count <= taken.size
  require every i, comment in taken { (i < count) == (comment.at <= at) }

  spec shift = if count == 0 { 0 } else { taken[count - 1].end() - taken[count - 1].at }
  claim omissions.merged(left, taken, c => c).get(at + shift) == left[at]

  if taken.last() is some(last) {
    merged_size(left[..last.at], taken[..taken.size - 1])
    if count < taken.size {
      is_past_comments(left[..last.at], taken[..taken.size - 1], count, at)
    }
  }
}

proof fn are_apart(taken: [Comment], size: Int) {
  require are_placed(taken) and omissions.are_in_order(taken, size)

  claim every j in 0..taken.size {
    every i in 0..j { taken[i].end() - taken[i].at <= taken[j].from - taken[j].at }
  }

  if not taken.is_empty() { are_apart(taken[..taken.size - 1], size) }
}

pub proof fn positions_stay_in_order(text: [Char], left: [Char], taken: [Comment]) {
  require is_parted(text, left, taken)

  claim every b in 0..=text.size {
    every a in 0..=b {
      if position_without(taken, a) returns one and position_without(taken, b) returns other {
        one <= other <= left.size
      }
    }
  }

  are_apart(taken, left.size)
  merged_size(left, taken)
}
