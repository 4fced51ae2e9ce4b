// The limits on how far a position from --at is followed.
import big { Integer }

// The option that asked for a term. There's no limit on those of --next.
pub type Request = next | at

pub data OutOfReach {}

// How many positions past the given terms a rule is carried, if its multipliers depend on position.
pub const max_distance = 100_000_000

// The size of 10^1,000,000, which is the first number that has over a million digits.
const bits_in_a_million_digits = 3_321_929

// True only if the number has over a million digits.
pub fn is_huge(number: Integer) -> Bool { number.magnitude.bit_length() > bits_in_a_million_digits }
