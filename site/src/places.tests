// The houses, works and lots that many tests use.
import ./rules/sketch { line }
import ./rules/spot { Spot }
import ./works { Work }

// The landmarks have these ids in every town, and these old lots in town 1.
pub const church = 0
pub const hall = 1
pub const school = 2
pub const church_site = Spot { x: 21, y: 23 }
pub const hall_site = Spot { x: 25, y: 9 }
pub const school_site = Spot { x: 29, y: 39 }

// This is in the river as a town opens.
pub const midstream = Spot { x: 2, y: 24 }

// The short street runs north from a road. In town 1 it stakes eight lots, in columns 69 and 71 of
// rows 15 to 21.
pub const short_line = line(70, 24, 70, 14)
pub const short_street = Work.street(short_line)

// These are at its far end.
pub const east_lot = Spot { x: 71, y: 15 }
pub const west_lot = Spot { x: 69, y: 15 }

// This street has a tight corner at its bend, and that lot is beyond it.
pub const bend = Spot { x: 64, y: 16 }
pub const bent_line = line(64, 24, 64, 16) + line(65, 16, 68, 16)
pub const bent_street = Work.street(bent_line)
pub const lot_past_bend = Spot { x: 67, y: 15 }
