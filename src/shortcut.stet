// Works out a rule's remainders without its exact terms.
import big { Integer }
import ./congruence { Modulus }
import ./leaper { Leaper }
import ./trial { Confirmed }
import ./walker { Walker }

pub type Shortcut = leaping(Leaper) | walking_in_words(Walker<u64>) | walking(Walker<Integer>)

pub fn Shortcut.new(found: Confirmed, modulus: Modulus) -> Shortcut {
  if found.rule.is_constant() { return :leaping(Leaper(found, modulus)) }
  if modulus.number.magnitude.to_u64() is some(word) {
    return :walking_in_words(Walker(found, modulus, word))
  }

  :walking(Walker(found, modulus, modulus.number))
}

// Returns the remainder of the term that's `count` after the last given one. It's none if a
// denominator on the way shares a factor with the modulus, and then only the exact term can tell.
pub fn Shortcut.remainder_after(edit self, count: u64) -> Integer? {
  match edit self {
    :leaping(leaper) => leaper.remainder_after(count)
    :walking_in_words(walker) => walker.remainder_after(count)
    :walking(walker) => walker.remainder_after(count)
  }
}
