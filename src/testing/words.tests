// The words for mistakes that several tests expect. They're spelled out here, and not taken from
// the program, so that a change to its words fails a test.
pub const not_utf8 = "it isn't UTF-8 text. Save the file as UTF-8"
pub const open_quote = "a quote isn't closed on this line, and a cell can't have several lines"

pub fn bad_header(header: Str, odd_code: Str? = none) -> Text {
  odd: Text = if odd_code is some(code) { ", which has the character {code}," } else { "" }
  "the header \"{header}\"{odd} isn't allowed. "
    + `Use "junction", "capacity", "fixed" or one that starts with "note"`
}

pub fn bad_minutes(cell: Str) -> Text {
  "\"{cell}\" isn't a number of minutes from 0 to 1000000, with at most 3 decimals"
}

pub fn repeated_spot(name: Str) -> Text {
  "\"{name}\" is listed twice. A spot with limits can only have one row"
}

pub fn unprintable(code: Str) -> Text {
  "the name has the character {code}, which can't be printed"
}
