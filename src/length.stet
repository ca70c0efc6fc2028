// The type of every width and extent that the caller gives.

// A distance in the caller's own unit, which should be fine enough that one of it doesn't show. The
// limit leaves room to add up a line of them in an Int.
pub type Length = Int where 0 <= it <= 0xffff_ffff
