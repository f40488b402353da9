// The page's frame rate, an export's rate, and where an export's rows fall among the page's frames.
// Rows and frames both count from 0 here.
import ./gait { rounded_div }

pub const frame_rates = [12, 24, 25, 30]
pub type FrameRate = Int where frame_rates.has(it)

pub const export_rates = [12, 24, 25, 30, 50, 60]
pub type ExportRate = Int where export_rates.has(it)

pub data Rates { page: FrameRate, export: ExportRate }

// The first row at or after a frame, which is also how many rows come before it.
pub fn Rates.first_row(self, frame: Int) -> Int {
  claim (result - 1) * @page < frame * @export <= result * @page

  (frame * @export).ceil_div(@page)
}

// The last frame at or before a row.
pub fn Rates.frame_at(self, row: Int) -> Int {
  claim result == @frame_of(row)

  (row * @page).floor_div(@export)
}

// How far a row is past that frame, where `export` would be a whole frame.
pub fn Rates.part_at(self, row: Int) -> Int {
  claim result == @part_of(row)

  (row * @page).floor_mod(@export)
}

// Whether a row lies between two frames, and no other row is as near to the second.
pub fn Rates.is_nearest_to_next_frame(self, row: Int) -> Bool {
  @part_at(row) > 0 and 2 * (@export - @part_at(row)) < @page
}

// Where something is on a row, given its places on the frames either side.
pub fn Rates.place_at(self, row: Int, from: Int, to: Int) -> Int {
  claim result == @place_of(row, from, to)

  from + rounded_div((to - from) * @part_at(row), @export)
}

// The rest of this file is for the claims. Each `_of` says what its `_at` above works out, in
// numbers that can't overflow.

pub spec fn Rates.frame_of(self, row: Int) -> Int {
  claim result * @export <= row * @page < (result + 1) * @export

  (row * @page).floor_div(@export)
}

pub spec fn Rates.part_of(self, row: Int) -> Int {
  claim 0 <= result < @export and @frame_of(row) * @export + result == row * @page

  (row * @page).floor_mod(@export)
}

// It's in proportion, to within half a millimeter.
pub spec fn Rates.place_of(self, row: Int, from: Int, to: Int) -> Int {
  claim -@export < 2 * ((result - from) * @export - (to - from) * @part_of(row)) <= @export
  claim min(from, to) <= result <= max(from, to) and (@part_of(row) > 0 or result == from)

  from + (2 * (to - from) * @part_of(row) + @export).floor_div(2 * @export)
}

pub proof fn rows_come_in_order(rates: Rates, row: Int) {
  spec step = rates.frame_of(row + 1) - rates.frame_of(row)
  claim step >= 0 and (step > 0 or rates.part_of(row) < rates.part_of(row + 1))
  claim if rates.export >= rates.page { step <= 1 }
  claim if rates.export == rates.page { rates.frame_of(row) == row and rates.part_of(row) == 0 }
}

pub proof fn a_later_row_is_farther(rates: Rates, row: Int, from: Int, to: Int) {
  require from <= to and rates.part_of(row) < rates.part_of(row + 1)
  claim rates.place_of(row, from, to) <= rates.place_of(row + 1, from, to)
}
