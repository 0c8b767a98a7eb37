# Framed in the Rainbow

A flying duel for the terminal, in which you score by photographing your rival inside your own
rainbow. SPEC.md has the brief, and NOTES.md has the rules that must always hold.
