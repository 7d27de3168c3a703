// Routes through real towns, which the tests of several modules type.

// It finishes reel 1 in 36 moves.
pub const way_home_in_182 = "w 2s 10e 2n 2e 2n f 4s f 2w 2s 2w 2n 3w"
