// Sound is one channel of 16-bit samples. Lengths of time are counted in samples too.

pub type Sample = i16

// These are numbers of samples.
pub const second = 8_000
pub const millisecond = second / 1_000
