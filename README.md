# wordalign
Learns which tokens correspond from paired sequences alone, such as sentences and their
translations. SPEC.md describes it.
