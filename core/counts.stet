// Counts that only ever go up, such as those of lost values, or of a World's commits and undos.

// No game could bring a count to 2^63, but that isn't proved, so the claims that nothing panics
// make an exception for `overflow`.
pub inline fn add(count: Int, more: Int) -> Int { count.checked_add(more) else overflow() }

pub fn overflow() -> never { panic("a count stays below 2^63") }
