// An erasure code that rebuilds lost packets with shifted XORs alone.
//
// To carry a stream, give its packets to a `Sender`, and the datagrams that arrive to a `Receiver`.
//
// To work a block at a time, call `Code.encode` on its packets, and send the parities after them. A
// receiver that gets as many different shards as there were packets can have them all back, from
// `Decoder.decode`, or by collecting the shards in a `Block` and calling `Decoder.repair`.

pub module

import ./block
import ./code
import ./datagram
import ./decoder
import ./receiver
import ./sender
import ./settings

pub type Code = code.Code
pub type Count = code.Count
pub type InvalidCode = code.InvalidCode
pub type WrongPacketCount = code.WrongPacketCount

pub type Block = block.Block
pub type Rejected = block.Rejected

pub type Decoder = decoder.Decoder
pub type MaxSchedules = decoder.MaxSchedules
pub type Shard = decoder.Shard
pub type Unrecoverable = decoder.Unrecoverable

pub type InvalidSettings = settings.InvalidSettings
pub type Sender = sender.Sender
pub type PacketTooLong = sender.PacketTooLong
pub type LimitRefused = sender.LimitRefused
pub type Receiver = receiver.Receiver
pub type Event = receiver.Event
pub type Packet = receiver.Packet
pub type Run = receiver.Run
pub type Refused = datagram.Refused
