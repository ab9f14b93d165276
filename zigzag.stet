// An erasure code that rebuilds lost packets with shifted XORs alone.

pub module

import ./block
import ./code
import ./decoder

pub type Code = code.Code
pub type Count = code.Count
pub type InvalidCode = code.InvalidCode
pub type WrongPacketCount = code.WrongPacketCount

pub type Block = block.Block
pub type Rejected = block.Rejected

pub type Decoder = decoder.Decoder
pub type MaxSchedules = decoder.MaxSchedules
pub type Shard = decoder.Shard
pub type Unrecoverable = decoder.Unrecoverable
