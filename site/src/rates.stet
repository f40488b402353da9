// Where an export's rows fall among the page's frames. Both count from 0 here.
import ./gait { rounded_div }
import ./measures { FrameRate }

pub const export_rates = [12, 24, 25, 30, 50, 60]
pub type ExportRate = Int where export_rates.has(it)

pub data Rates { page: FrameRate, export: ExportRate }

// The first row at or after a frame, which is also how many rows come before it.
pub fn Rates.first_row(self, frame: Int) -> Int {
  claim (result - 1) * @page < frame * @export <= result * @page

  (frame * @export).ceil_div(@page)
}

// The last frame at or before a row.
pub fn Rates.frame_at(self, row: Int) -> Int { (row * @page).floor_div(@export) }

// How far a row is past that frame, where `export` would be a whole frame.
pub fn Rates.past(self, row: Int) -> Int { (row * @page).floor_mod(@export) }

// Whether a row lies between two frames, and no other row is as near to the second.
pub fn Rates.is_nearest_to_next_frame(self, row: Int) -> Bool {
  @past(row) > 0 and 2 * (@export - @past(row)) < @page
}

// Where something is on a row, given its places on the frames either side.
pub fn Rates.between(self, row: Int, from: Int, to: Int) -> Int {
  from + rounded_div((to - from) * @past(row), @export)
}
