// Why a scene is found again wherever its lines are.
part of check

proof fn same_lines_same_scene(a: [Str], b: [Str], placed: Placed, shift: Int, settings: Settings) {
  spec from = placed.lines.from
  spec to = placed.lines.to

  require chapter(a, settings) returns _ and chapter(b, settings) returns _
  require any it in chapter(a, settings) { identical(it, placed) }

  spec after = chapter(b, settings)

  require scenes.is_scene(a, placed.lines) and 0 <= from + shift and to + shift <= b.size
  require every at in from..to { a[at] == b[at + shift] }
  require from + shift == 0 or scenes.is_break(b[from + shift])
  require to + shift == b.size or scenes.is_break(b[to + shift])

  claim is_kept(placed, after, shift)

  // The same lines are checked, so the same is found in them.
  prove a[from..to] == b[from + shift..to + shift]
  prove spans.covers(after.map(it => it.lines), from + shift)
  if after.first_where(it => it.lines.from <= from + shift < it.lines.to) is some(moved) {
    prove every at in from + shift + 1..to + shift { not scenes.is_break(b[at]) }

    prove moved.lines.from == from + shift and moved.lines.to == to + shift
  }
}
