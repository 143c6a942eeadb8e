// A helper for the tests that make up a history from a seed.
import random { Rng }

pub fn pick<T: Copy>(edit rng: Rng, choices: [T]) -> T { choices[rng.below(choices.size)] }
