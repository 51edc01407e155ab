// Choosing the next ring, from a grid of bases and lengths.
import extra/tui { Frame, Key, Style }
import ./finder { Length, PlayableBase }
import ./scene

pub data Menu { base: PlayableBase, length: Length }

pub fn Menu.has_rings(self) -> Bool { finder.seat_range(@base, @length) is not none }

// An arrow at the edge of the grid does nothing.
pub fn Menu.move(edit self, key: Key) {
  match key {
    :up => @base = PlayableBase.of(@base - 1) else @base
    :down => @base = PlayableBase.of(@base + 1) else @base
    :left => @length = Length.all.get(Int(@length) - 1) else @length
    :right => @length = Length.all.get(Int(@length) + 1) else @length
    else => {}
  }
}

pub fn Menu.draw(self, edit frame: Frame) {
  frame.put(1, 0, "Find a new ring", Style { bold: true })
  for length in Length.all {
    frame.put(column_of(length), 2, " {length.name}", scene.faint)
  }

  for base in finder.lowest_base..=finder.highest_base {
    line = 3 + base - finder.lowest_base
    frame.put(3, line, "base {base}", Style { bold: base == @base })
    for length in Length.all {
      label = match finder.seat_range(base, length) {
        some((fewest, most)) if fewest == most => "{most} seats"
        some((fewest, most)) => "{fewest}–{most} seats"
        none => "·"
      }

      if self == (Menu { base, length }) {
        frame.put(column_of(length), line, "[{label}]", Style { reverse: true })
      } else {
        frame.put(column_of(length), line, " {label}", Style {})
      }
    }
  }
}

fn column_of(length: Length) -> Int { 13 + 16 * Int(length) }

pub table description(length: Length) -> Str {
  :short  => "A few seats. The first digit of N is a good place to start."
  :medium => "More seats, and perhaps a guess or two. The harder rings come with a bolted pointer."
  :long   => "One pointer is bolted to the last seat, so each column gives you the next digit."
  :epic   => "Like a long ring, but it goes on and on. Every column is still exact."
}
