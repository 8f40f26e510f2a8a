// How the vector code groups pixels.

// It works on this many at a time.
pub const lanes = 16

// A number for each lane.
pub type Row = [F32; lanes]

pub const zeros: Row = [0.0; lanes]

// A view is shaded in tiles of `lanes` columns, and of this many rows if a band has room.
pub const tile_rows = 16
