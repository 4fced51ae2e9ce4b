// Works out the remainders for --mod without any exact term. That can be done while M is easy: it
// shares no factor with a denominator on the way.
import big { Integer }
import ./congruence { Modulus }
import ./leaper { Leaper }
import ./trial { Confirmed }
import ./walker { Walker }

pub type EasyRemainders = leaping(Leaper) | walking_in_words(Walker<u64>) | walking(Walker<Integer>)

pub fn EasyRemainders.new(found: Confirmed, modulus: Modulus) -> EasyRemainders {
  if found.rule.is_constant() { return :leaping(Leaper(found, modulus)) }
  if modulus.number.magnitude.to_u64() is some(word) {
    return :walking_in_words(Walker(found, modulus, word))
  }

  :walking(Walker(found, modulus, modulus.number))
}

// Returns the remainder of the term that's `count` after the last given one. It's none if a
// denominator on the way shares a factor with the modulus, and then only the exact term can tell.
pub fn EasyRemainders.remainder_after(edit self, count: u64) -> Integer? {
  match edit self {
    :leaping(leaper) => leaper.remainder_after(count)
    :walking_in_words(walker) => walker.remainder_after(count)
    :walking(walker) => walker.remainder_after(count)
  }
}
