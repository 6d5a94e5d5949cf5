// A proportionate-fair scheduler. It gives recurring tasks exact fractional rates across several
// identical workers, and never lets one drift a whole slot from its ideal.

pub module

import ./rate

pub type Rate = rate.Rate
pub type RateError = rate.RateError
