// What the generated tests share: the ranges of their parameters, and random orders.
import random

pub type OneToSeven = Int where 1 <= it <= 7
pub type OneToEight = Int where 1 <= it <= 8
pub type TwoToSeven = Int where 2 <= it <= 7
pub type FourToSeven = Int where 4 <= it <= 7
pub type FourToTen = Int where 4 <= it <= 10

// `count` different numbers from `0..size`, in a random order.
pub fn some_of(size: Size, count: Size, edit rng: random.Rng) -> List<Int> {
  rng.sample(List.filled_by(size, at => at), count)
}

// The applications `0..size`, in a random order.
pub fn order(size: Size, edit rng: random.Rng) -> List<Int> { some_of(size, size, edit rng) }

// An order for each node.
pub fn orders(nodes: Size, size: Size, edit rng: random.Rng) -> List<List<Int>> {
  List.filled_by(nodes, _ => order(size, edit rng))
}
