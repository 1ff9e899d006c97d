# filler
A streaming template filler, as a Stet package. SPEC.md describes it, and NOTES.md has its rules.
