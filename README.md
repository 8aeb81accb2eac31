# Four Screens, One Server
A library that simulates video players sharing a home server. SPEC.md describes it.
