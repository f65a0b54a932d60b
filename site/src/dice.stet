import random { Rng }

// The scribe's whims, which a seed repeats exactly.
pub type Dice { rng: Rng }

pub fn new_seed() -> Int { Random.below(1_000_000_000) }

pub fn Dice.new(seed: Int) -> Dice { Dice { rng: random.new(seed) } }

pub fn Dice.between(edit self, low: F64, high: F64) -> F64 { low + (high - low) * @rng.float() }
pub fn Dice.chance(edit self, probability: F64) -> Bool { @rng.chance(probability) }

pub fn Dice.sign(edit self) -> F64 {
  if @chance(0.5) { 1.0 } else { -1.0 }
}

pub fn Dice.one_of<T: Copy>(edit self, choices: [T]) -> T? { @rng.choice(choices) }
