# densitymap
A Stet package that counts streaming points in a grid that refines where they crowd and coarsens where they're rare.
