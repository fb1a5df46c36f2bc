pub const max_side_frequencies = 4
