// Positions that several tests share, as players' browsers have them. They're written out and never
// worked out, so that a test fails if an edit moves the bleeps in a saved week.

// Just the dangerous words.
pub const careful_monday: List<Int> = [35, 80, 91, 94, 137, 141]
pub const careful_tuesday: List<Int> = [48, 62, 65, 80, 89, 98, 145, 149]
pub const careful_wednesday: List<Int> = [41, 44, 66, 91, 95, 99, 131, 138, 143]
pub const careful_thursday: List<Int> = [52, 72, 75, 84, 92, 98, 103, 111, 138, 150, 156, 161]
pub const careful_friday: List<Int> = [29, 37, 39, 74, 77, 81, 91]

pub const careful_bleeps: List<List<Int>> = [
  careful_monday,
  careful_tuesday,
  careful_wednesday,
  careful_thursday,
  careful_friday,
]

// Two careful nights, and a Wednesday on which Mr Farthing rings in with Otto's name.
pub const otto_phoned_in: List<List<Int>> = [
  careful_monday,
  careful_tuesday,
  [25, 30, 41, 44, 90, 94, 98, 114, 132, 139, 144],
]

// The apology's two boxes, which a save counts back from its end.
pub const bleeped_name = -5
pub const bleeped_adjective = -1
