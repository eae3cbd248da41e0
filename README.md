# neldermead

A Stet package that minimises a function of a few numbers without derivatives, by the Nelder-Mead
simplex search.
