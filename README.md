# denoise

A library that removes the grain from a C++ renderer's previews. SPEC.md describes it.
