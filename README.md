# errorbars
Gives an honest standard error for the mean of a correlated stream, and says when a run is long enough.
