// What a terminal sends for the keys that aren't characters, and keys that several tests type.

pub const up = "\x1b[A"
pub const down = "\x1b[B"
pub const right = "\x1b[C"
pub const left = "\x1b[D"
pub const shift_right = "\x1b[1;2C"
pub const shift_left = "\x1b[1;2D"
pub const page_down = "\x1b[6~"
pub const escape = "\x1b"

pub fn pasting(text: Str) -> Text { "\x1b[200~{text}\x1b[201~" }

// Adds a line at two thirds and then one at a third, and leaves the cursor on that one.
pub const letter_fold = right.repeat(5) + "v" + left.repeat(10) + "v"

// README.md's first mailer, up to where its phone number is flagged.
pub fn flagged_mailer_keys(address: Str) -> Text {
  folds = "{letter_fold}l\t{shift_right}\r"
  outside = "fftSmile Dental\rzj a{address}\r"
  inside = " oo{right.repeat(10)}c10% off\r tCall 555 0100\re"
  folds + outside + inside
}

// README.md's first mailer, with this address. They leave the address selected.
pub fn mailer_keys(address: Str = "\{Title} \{Name}\n\{Flat}\n\{Street}\n\{Town}") -> Text {
  "{flagged_mailer_keys(address)}m{up.repeat(4)}\r\t\t"
}
