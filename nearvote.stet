// Classifies any value by a vote of its nearest labeled examples.

pub module

import ./neighbors
import ./voting

pub type Distance = neighbors.Distance

pub type Example<T, L> = neighbors.Example<T, L>
pub type Neighbor = neighbors.Neighbor
pub type InvalidDistance = neighbors.InvalidDistance
pub type Vote<L> = voting.Vote<L>
