# Sharing downloads across a mesh

An HTTP file server for a village network. SPEC.md says what it's for.
