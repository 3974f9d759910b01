// Keeps totals by combinations of labels, within a fixed number of series.

pub module

import ./src/labels
import ./src/tally

pub type ConflictingLabel = labels.ConflictingLabel
pub type Label = labels.Label
pub type Tally = tally.Tally
