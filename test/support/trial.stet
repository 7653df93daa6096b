// What the full-size scripts share.
import cardpack { Card }
import random

pub const player_count = 2_000_000
const catalog_size = 20_000

// This is loose enough for a slow, busy machine. A quadratic step would take hours.
const time_limit = 60s

pub data Failed { reason: Text }

pub Failed is Shown {
  fn text(self) -> Text { @reason }
}

pub fn check(holds: Bool, reason: Str) {
  if not holds { fail Failed { reason } }
}

pub fn timed<T, E>(label: Str, work: fn() -> T fails E) -> T fails E | Failed {
  start = Clock.monotonic()
  answer = work()
  elapsed = Clock.monotonic() - start
  Console.print("{label.pad_end(24)}{elapsed.float_seconds().to_fixed(2)} s")
  check(elapsed < time_limit, "{label} took too long")
  answer
}

// The card of rank r turns up about 1 / (r + 10) of the time, and has an arbitrary number.
pub fn made_up_card(edit rng: random.Rng) -> Card {
  rank = (10.0 * (F64(catalog_size) / 10.0 + 1.0).pow(rng.float())).to_int() else panic("finite")
  Card.wrap(rank * 2_654_435_761)
}

pub fn print_megabytes(label: Str, bits: F64) {
  Console.print("{label.pad_end(24)}{(bits / 8e6).to_fixed(2)} MB")
}
