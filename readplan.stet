// Combines many small wanted ranges into the cheapest set of larger fetches, and says which pieces
// to cut from those to get each range back.

pub module

import ./ranges

pub type Range = ranges.Range
