// An erasure code that rebuilds lost packets with shifted XORs alone.

pub module
