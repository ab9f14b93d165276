// An erasure code that rebuilds lost packets with shifted XORs alone.

pub module

import ./code

pub type Code = code.Code
pub type Count = code.Count
pub type InvalidCode = code.InvalidCode
pub type WrongPacketCount = code.WrongPacketCount
