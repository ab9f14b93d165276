# zigzag

An erasure code that rebuilds lost packets with shifted XORs alone. SPEC.md describes it.
