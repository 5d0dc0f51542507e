// Classifies any value by a vote of its nearest labeled examples.

pub module

import ./calibration
import ./classifier
import ./condensing
import ./neighbors
import ./reporting
import ./voting

pub type Example<T, L> = neighbors.Example<T, L>
pub type Neighbor = neighbors.Neighbor
pub type Distance = neighbors.Distance

pub type Classifier<T: Owned + Copy, L: Owned + Copy + Key> = classifier.Classifier<T, L>
pub type NeighborhoodSize = classifier.NeighborhoodSize
pub type Trial = classifier.Trial
pub type Vote<L> = voting.Vote<L>
pub type Suspect<L> = classifier.Suspect<L>
pub type LabelReport<L> = reporting.LabelReport<L>
pub type LabelCount<L> = reporting.LabelCount<L>

pub type Calibrated<T: Owned + Copy, L: Owned + Copy + Key> = calibration.Calibrated<T, L>
pub type Confidence = calibration.Confidence
pub type Prediction<L: Owned + Copy> = calibration.Prediction<L>

pub type Condensed<T: Owned + Copy, L: Owned + Copy + Key> = condensing.Condensed<T, L>
pub type Conflict = condensing.Conflict
pub type Limit = condensing.Limit

pub type NoExamples = neighbors.NoExamples
pub type InvalidDistance = neighbors.InvalidDistance
pub type ApartFromItself = condensing.ApartFromItself
pub type InvalidPositions = condensing.InvalidPositions
pub type TooFar = condensing.TooFar
