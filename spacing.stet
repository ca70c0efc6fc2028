// Spaces rows of timed symbols, so that simultaneous ones line up, longer durations get more room
// and wide symbols never collide.

pub module

import ./src/fraction

pub type Denominator = fraction.Denominator

pub type Fraction = fraction.Fraction
