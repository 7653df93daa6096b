// The arithmetic of Stack.push and Stack.pop, in operations that vectors have. They can't divide
// integers, or multiply into more than 64 bits.

const max_word: u64 = 0xffff_ffff

// A 32-bit number in 64 bits. Vector code is much shorter if all its numbers have the same width.
pub type Word = u64 where it <= max_word

pub inline fn low_word(number: u64) -> Word { number & max_word }

// If the head overflowed then it `spills`, and the low word of `low` belongs on top of the stack.
pub data Pushed { head: u64, spills: Bool, low: u64 }

// The stack's top word after the push, given the one before it.
pub inline fn Pushed.top(self, before: Word) -> Word {
  if @spills { low_word(@low) } else { before }
}

pub inline fn multiply_add(head: u64, range: Word, choice: Word) -> Pushed {
  spec sum = head * range + choice

  claim result.spills == (sum >= 1 << 64)
  claim result.head == if result.spills { sum / (1 << 32) } else { sum }
  claim result.low % (1 << 32) == sum % (1 << 32)
  claim never panics

  low = low_word(head) * low_word(range) + choice
  upper = (head >> 32) * low_word(range) + (low >> 32)
  spills = upper > max_word
  Pushed { head: if spills { upper } else { head *% range +% choice }, spills, low }
}

// Whether a head has too few bits for a pop, so that a word has to come off the stack.
pub inline fn takes_word(head: u64, range: Word) -> Bool { head >> 32 < range }

// The number that a pop divides by `range`.
pub spec fn dividend(head: u64, top: Word, range: Word) -> Int {
  if head < range * (1 << 32) { head * (1 << 32) + top } else { head }
}

// The quotient and the remainder of a pop.
pub data Popped { head: u64, choice: Word }

pub spec fn Popped.is_exact(self, head: u64, top: Word, range: Word) -> Bool {
  @choice < range and @head * range + @choice == dividend(head, top, range)
}

// Returns the new head and the choice of each lane's pop.
//
// No proof can follow the floats in `estimate_quotient`, and a wrong quotient would store the wrong
// cards. So each one is multiplied back, and if any is wrong, they're all found again by integers.
pub inline fn divide<n>(
  heads: [u64; n],
  tops: [Word; n],
  ranges: [Word; n],
) -> ([u64; n], [Word; n]) {
  proved require every k in 0..n { ranges[k] > 0 }

  claim every k in 0..n {
    Popped { head: result.0[k], choice: result.1[k] }.is_exact(heads[k], tops[k], ranges[k])
  }

  claim never panics

  var quotients = [u64(0); n], choices = [Word(0); n], errors = u64(0)
  for k in 0..n {
    invariant if errors == 0 {
      every j in 0..k {
        Popped { head: quotients[j], choice: choices[j] }.is_exact(heads[j], tops[j], ranges[j])
      }
    }

    quotient = estimate_quotient(heads[k], tops[k], ranges[k])
    (choice, error) = multiply_back(heads[k], tops[k], ranges[k], quotient)
    (quotients[k], choices[k]) = (quotient, choice)
    errors |= error
  }

  if errors != 0 { return divide_by_integers(heads, tops, ranges) }
  (quotients, choices)
}

// Returns the remainder, and a number that's 0 only if the quotient is right.
inline fn multiply_back(head: u64, top: Word, range: Word, quotient: u64) -> (Word, u64) {
  claim if result.1 == 0 {
    Popped { head: quotient, choice: result.0 }.is_exact(head, top, range)
  }

  claim never panics

  takes = takes_word(head, range)
  low = low_word(quotient) * low_word(range)
  choice = low_word((if takes { top } else { head }) -% low)
  upper = (quotient >> 32) * low_word(range) + ((low + choice) >> 32)
  error = upper -% if takes { head } else { head >> 32 }
  (choice, if choice < range { error } else { 1 })
}

fn divide_by_integers<n>(
  heads: [u64; n],
  tops: [Word; n],
  ranges: [Word; n],
) -> ([u64; n], [Word; n]) {
  proved require every k in 0..n { ranges[k] > 0 }

  claim every k in 0..n {
    Popped { head: result.0[k], choice: result.1[k] }.is_exact(heads[k], tops[k], ranges[k])
  }

  claim never panics

  var quotients = [u64(0); n], choices = [Word(0); n]
  for k in 0..n {
    popped = divide_one(heads[k], tops[k], ranges[k])
    (quotients[k], choices[k]) = (popped.head, popped.choice)
  }

  (quotients, choices)
}

pub inline fn divide_one(head: u64, top: Word, range: Word) -> Popped {
  proved require range > 0

  claim result.is_exact(head, top, range)

  high = if takes_word(head, range) { head >> 32 } else { 0 }
  low = if takes_word(head, range) { (head <<% 32) + top } else { head }
  (quotient, choice) = high.div_wide(low, range)
  Popped { head: quotient, choice }
}

// Adding this to a float of less than 2^51 rounds it to an integer, and leaves that in its low
// bits.
const rounder = 6_755_399_441_055_744.0

// The quotient has up to 64 bits and a float only 53, so it's found in two parts. The estimates may
// be too high or too low, so the integers here are all modulo 2^64.
inline fn estimate_quotient(head: u64, top: Word, range: Word) -> u64 {
  takes = takes_word(head, range)
  low = if takes { (head <<% 32) | top } else { head }
  divisor = F64(range)
  reciprocal = 1.0 / divisor

  // This is a multiple of 2^16. It ignores `top`, and is otherwise within 2^16 of the quotient.
  scaled = F64(head) * if takes { 65_536.0 } else { 1.0 / 65_536.0 }
  rough = (scaled * reciprocal + rounder).bits() <<% 16

  // The rest is between -2^49 and 2^49, so dividing it is off by less than 1 / (8 * range). The
  // nudge turns rounding into rounding down, and keeps it 1 / (2 * range) away from any tie.
  rest = low -% rough *% range
  nudged = F64(Int.wrap(rest)) + (0.5 - 0.5 * divisor)
  fine = (nudged * reciprocal + rounder).bits() -% rounder.bits()
  rough +% fine
}
