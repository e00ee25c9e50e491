# teleport

Point-and-jump travel for virtual reality. SPEC.md says what it's to do.
