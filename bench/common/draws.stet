// Draws the numbers that made-up ads are made from.
import random

// A rank from 0 to count - 1, by Zipf's law, so that the first few are far the commonest.
pub fn zipf(edit rng: random.Rng, count: Size) -> Size {
  whole(F64(count + 1).pow(rng.float())) - 1
}

pub fn whole(number: F64) -> Int { number.to_int() else panic("a drawn number is finite") }
