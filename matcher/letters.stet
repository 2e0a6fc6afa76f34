// A *letter* is a folded character, with a flag if spacing was dropped just before it.

pub const spaced_flag: u32 = 1 << 31

pub inline fn is_spaced(letter: u32) -> Bool { letter >= spaced_flag }

// What a letter counts as in finding a blocked phrase.
pub inline fn bare(letter: u32) -> u32 { letter % spaced_flag }
