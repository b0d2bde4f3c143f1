# The Mountain Die

A territory game on a TCP server, for any line-by-line client. SPEC.md describes it.
