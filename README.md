# reversible
Cellular automata that run backward, as a Stet package. SPEC.md says what it will do.
