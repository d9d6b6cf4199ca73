// An index of which fonts can draw which characters.

pub module

import ./core/ranges

pub type CodePoint = ranges.CodePoint

pub type Range = ranges.Range
pub type InvalidRange = ranges.InvalidRange
