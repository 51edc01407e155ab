// The screen for choosing the next kind of ring, from a grid of bases and lengths.
import extra/tui { Frame, Key, Style }
import ./finder { Kind, Length, PlayableBase }
import ./scene

// An arrow at the edge of the grid does nothing.
pub fn move(edit chosen: Kind, key: Key) {
  match key {
    :up => chosen.base = PlayableBase.of(chosen.base - 1) else chosen.base
    :down => chosen.base = PlayableBase.of(chosen.base + 1) else chosen.base
    :left => chosen.length = Length.all.get(Int(chosen.length) - 1) else chosen.length
    :right => chosen.length = Length.all.get(Int(chosen.length) + 1) else chosen.length
    else => {}
  }
}

pub fn draw(edit frame: Frame, chosen: Kind) {
  frame.put(1, 0, "Find a new ring", Style { bold: true })
  for length in Length.all {
    frame.put(column_of(length), 2, " {length.name}", scene.faint)
  }

  for base in finder.lowest_base..=finder.highest_base {
    line = 3 + base - finder.lowest_base
    frame.put(3, line, "base {base}", Style { bold: base == chosen.base })
    for length in Length.all {
      kind = Kind { base, length }
      label = match kind.seat_range() {
        some((fewest, most)) if fewest == most => "{most} seats"
        some((fewest, most)) => "{fewest}–{most} seats"
        none => "·"
      }

      if kind == chosen {
        frame.put(column_of(length), line, "[{label}]", Style { reverse: true })
      } else {
        frame.put(column_of(length), line, " {label}", Style {})
      }
    }
  }
}

fn column_of(length: Length) -> Int { 13 + 16 * Int(length) }

pub table description(length: Length) -> Str {
  :short  => "A few seats. The first digit of N is a good place to start."
  :medium => "More seats, and perhaps a guess or two. The harder rings come with a bolted pointer."
  :long   => "One pointer is bolted to the last seat, so each column gives you the next digit."
  :epic   => "Like a long ring, but it goes on and on. Every column is still exact."
}
