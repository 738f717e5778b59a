// The random choices of differential evolution, which search.stet makes for poses and tune.stet for
// a rig's dials.
import random { Rng }

// A child steps toward one of the leaders, and also by the difference between two members. So the
// steps shrink as the population gathers, and they follow valleys such as a roll of the body that
// the wings undo. Members are given by their places in a population that has its best first.
pub data Mutation { leader: Size, from: Size, to: Size, weight: F64 }

pub inline fn Mutation.choose(population: Size, edit rng: Rng) -> Mutation {
  leader = rng.below(population.ceil_div(4))
  from = rng.below(population)
  to = rng.below(population)
  Mutation { leader, from, to, weight: 0.4 + 0.6 * rng.float() }
}

// A child takes this share of its numbers from the mutation, and the rest from its parent.
const crossover = 0.9

// Decides that for one number.
pub inline fn is_mutated(edit rng: Rng) -> Bool { rng.chance(crossover) }
