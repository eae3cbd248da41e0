// Minimises a function of a few numbers without derivatives, by the Nelder-Mead simplex search.

pub module

import ./search/parameter

pub type Parameter = parameter.Parameter
pub type Fault = parameter.Fault
