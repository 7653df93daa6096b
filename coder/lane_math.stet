// The arithmetic of Stack.push and Stack.pop, in operations that vectors have. They can't divide
// integers, or multiply into more than 64 bits.

const max_word: u64 = 0xffff_ffff

// A 32-bit number in 64 bits. Vector code is much shorter if all its numbers have the same width.
pub type Word = u64 where it <= max_word

pub inline fn low_word(number: u64) -> Word { number & max_word }

// If the head overflowed then it `spills`, and the low word of `low` belongs on top of the stack.
pub data Pushed { head: u64, spills: Bool, low: u64 }

// The stack's top word after the push, given the one before it.
pub inline fn Pushed.top(self, before: Word) -> Word {
  if @spills { low_word(@low) } else { before }
}

pub inline fn multiply_add(head: u64, range: Word, choice: Word) -> Pushed {
  low = low_word(head) * low_word(range) + choice
  upper = (head >> 32) * low_word(range) + (low >> 32)
  spills = upper > max_word
  Pushed { head: if spills { upper } else { head *% range +% choice }, spills, low }
}

// If the head had too few bits then it `takes_word`, which has to come off the stack.
pub data Popped { head: u64, takes_word: Bool, choice: Word }

// Adding this to a float of less than 2^51 rounds it to an integer, and leaves that in its low
// bits.
const rounder = 6_755_399_441_055_744.0

// The quotient has up to 64 bits and a float only 53, so it's found in two parts. The estimates may
// be too high or too low, so the integers here are all modulo 2^64.
pub inline fn divide(head: u64, top: Word, range: Word) -> Popped {
  takes_word = head >> 32 < range
  dividend = if takes_word { (head <<% 32) | top } else { head }
  divisor = F64(range)
  reciprocal = 1.0 / divisor

  // This is a multiple of 2^16. It ignores `top`, and is otherwise within 2^16 of the quotient.
  scaled = F64(head) * if takes_word { 65_536.0 } else { 1.0 / 65_536.0 }
  rough = (scaled * reciprocal + rounder).bits() <<% 16

  // The rest is between -2^49 and 2^49, so dividing it is off by less than 1 / (8 * range). The
  // nudge turns rounding into rounding down, and keeps it 1 / (2 * range) away from any tie.
  rest = dividend -% rough *% range
  nudged = F64(Int.wrap(rest)) + (0.5 - 0.5 * divisor)
  fine = (nudged * reciprocal + rounder).bits() -% rounder.bits()

  Popped {
    head: rough +% fine,
    takes_word,
    choice: low_word(rest -% low_word(fine) * low_word(range)),
  }
}
