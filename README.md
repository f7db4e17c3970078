# subdivide

A Stet package that refines chains of points, colors or poses under a small table of weights.
