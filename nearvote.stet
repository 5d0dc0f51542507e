// Classifies any value by a vote of its nearest labeled examples.

pub module
