// w, which writes a product's worked digits onto the ring.
import ./codes { down, end, escape, left, right, up }
import ./sittings { Sitting, expect_says, no_digits_message }

test "w writes a worked digit, and then has none to write" {
  var sitting = Sitting.new()
  expect sitting.ring_after("{end}3 {each("w", "W")}") == "···9·3"
  expect sitting.press("w").contains(no_digits_message)
  expect not sitting.press("2").contains(no_digits_message)
  expect sitting.ring_after("") == "···923" and sitting.state.game.cursor == 3
}

test "a w that writes nothing adds nothing to undo" {
  var sitting = Sitting.new()
  expect sitting.ring_after("{end}3 wwu") == "·····3" and sitting.look().contains("from 5")
}

test "each w grows the chain, and is one undo" {
  var sitting = Sitting.new()
  expect sitting.ring_after("{end}329{right}{right} w") == "·76923"
  expect sitting.ring_after("w") == "076923"
  expect sitting.look().contains("N×3 ✓") and not sitting.look().contains("solved")
  expect sitting.ring_after("u") == "·76923"
  expect sitting.ring_after("u") == "···923"
}

test "w goes by the chosen product alone, and needs its pointer" {
  var sitting = Sitting.new()
  expect sitting.ring_after("{end}3 {down}w") == "·····3"
  expect sitting.look().contains("Place the pointer of N×4 first")
  expect sitting.ring_after("{right} w") == "····23"
}

test "w follows a pointer that no valid ring has" {
  var sitting = Sitting.new()
  expect sitting.ring_after("{end}3{left} w") == "··9··3"
}

test "w does nothing in a lesson or the menu, and can solve the ring in play" {
  (key, sign) = each(("t", "step 1 of"), ("/", "step 1 of"), ("n", "A new short ring"))
  var sitting = Sitting.new()
  opened = sitting.press("{end}{down} 3{up} 29{key}")
  expect sitting.press("w") == opened and opened.contains(sign)
  expect sitting.ring_after(escape) == "···923"
  expect_says(sitting.press("ww"), ["Solved!", "N = 076923"])
}

test "w works in another base" {
  var sitting = Sitting.new(base: 12)
  expect sitting.ring_after("{end}a 8aw") == "·31A8A"
  expect sitting.ring_after("w") == "131A8A"
}

test "w follows a bolted pointer, a seat at a time" {
  ring = "2413793103448275862068965517"
  var sitting = Sitting.new(:long)
  _ = sitting.press("{end}7{down}")
  for gaps in reverse 0..27 {
    expect sitting.ring_after("w") == "·".repeat(gaps) + ring[gaps..]
  }

  expect sitting.state.game.cursor == 26
}

test "w writes the digits of columns that are out of sight" {
  var sitting = Sitting.new(:epic, base: 15)
  expect_says(sitting.press("0179b723{end}{left.repeat(37)} "), ["from 111", "N      …"])
  expect sitting.ring_after("w") == "0179B723{"·".repeat(102)}0A88550{"·".repeat(31)}"
}

test "w says why it passed over a digit, as typing it would" {
  (keys, ring, message) = each(
    ("7 ", "·····7", "This puzzle has no 1 tile"),
    ("0 ", "·····0", "Every 0 is on the ring"),
    ("97 ", "·3··79", "Every 7 is on the ring"),
    ("36 ", "··9·63", "This puzzle has no 8 tile"),
  )
  var sitting = Sitting.new()
  expect sitting.ring_after("{end}{keys}w") == ring and sitting.look().contains(message)
}
