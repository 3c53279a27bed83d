// Reads the dispatcher's CSV files. Each has a header row, and may have columns that aren't used,
// though in parking.csv those have to be notes.
part input/meaning          // What the files say, in the terms that the claims use.
part input/lines            // From bytes to lines of cells.
part input/rows             // From lines to rows, by the header.
part input/cells            // From a row's cells to names and numbers.
part input/parking_headers  // The stricter rule for parking.csv's headers.
part input/town             // From junctions.csv, roads.csv and parking.csv to a town.
part input/fleet            // From fleet.csv to the fleet size.
part proofs/input

import csv
import ./town { Limits, Minutes, Road, Town, no_limit }

// Each column's name is its header.
pub type Column = junction | from | to | minutes | capacity | fixed | trucks

// The first `required` columns have to be there and be filled in. The rest are optional.
pub table File | columns: [Column]              | required: Size {
  junctions    | [:junction]                    | 1
  roads        | [:from, :to, :minutes]         | 3
  parking      | [:junction, :capacity, :fixed] | 1
  fleet        | [:trucks]                      | 1
}

pub fn File.file_name(self) -> Text { "{@name}.csv" }

pub data Mistake { file: File, line: Int?, message: Text }

pub fn Mistake.explain(self) -> Text {
  place = if @line is some(line) { ", line {line}" } else { "" }
  "{@file.file_name()}{place}: {@message}"
}

fn code_of(char: Char) -> Text { "U+{Int(char).hex(4).upper_ascii()}" }
