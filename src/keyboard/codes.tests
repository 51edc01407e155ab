// What a terminal sends for each key that isn't a plain character.
pub const up = "\x1b[A"
pub const down = "\x1b[B"
pub const right = "\x1b[C"
pub const left = "\x1b[D"
pub const home = "\x1b[H"
pub const end = "\x1b[F"
pub const page_down = "\x1b[6~"

pub const enter = "\r"
pub const tab = "\t"
pub const backspace = "\x7f"
pub const escape = "\x1b"

pub const shift_tab = "\x1b[Z"
pub const alt_a = "\x1ba"
pub const alt_y = "\x1by"
pub const ctrl_a = "\x01"
pub const ctrl_c = "\x03"
pub const ctrl_h = "\x08"
pub const ctrl_j = "\n"
pub const ctrl_l = "\x0c"
pub const ctrl_y = "\x19"
pub const ctrl_left = "\x1b[1;5D"

pub fn pasted(text: Str) -> Text { "\x1b[200~{text}\x1b[201~" }

// A sample of the game's own keys. It leaves out q and y, so that none of them quits.
pub fn game_keys() -> List<Text> {
  "012345f xur>ttn?/w".char_list().map(letter => "{letter}")
    + [enter, tab, up, down, left, right, end, escape].map(code => Text(code))
}

pub fn key_for(choice: u8) -> Text { game_keys()[choice % game_keys().size] }
