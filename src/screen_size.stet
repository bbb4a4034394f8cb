// The smallest terminal that can be played on. The panel, and the whole width of a wall at its
// smallest, need this much room.

pub const min_columns = 80
pub const min_rows = 21
