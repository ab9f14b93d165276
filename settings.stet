// What the two ends of a stream agree on.

import ./code { Code }

// Claims and spec functions write 20 instead, on purpose. That pins README.md's number, so they
// wouldn't follow a slip here.
pub const header_size = 20

// A header has one byte for a shard's index.
pub const max_shards = 255

// The most that UDP can carry over IPv4.
pub const max_limit = 65_507

pub const max_window = 65_536

pub type Limit = Int where header_size < it <= max_limit

pub type Settings {
  pub readonly code: Code,
  pub readonly stream: u32,
  // The most bytes in any of the stream's datagrams. A sender's present limit may be lower.
  pub readonly starting_limit: Limit,
  // The header and the code's overhang. Any limit, less this, is the room for a packet.
  pub readonly overhead: Size,
} where code.sources + code.parities <= max_shards and header_size < overhead < starting_limit
  claim @overhead == 20 + @code.max_overhang()

// Each case has the number that was refused.
pub type InvalidSettings =
  | too_many_shards(Size)
  | limit_too_low(Int)
  | limit_too_high(Int)
  | bad_window(Int)

pub InvalidSettings is Shown {
  fn text(self) -> Text {
    match self {
      :too_many_shards(shards) => "a stream's blocks can have {max_shards} shards, not {shards}"
      :limit_too_low(limit) => "a limit of {limit} bytes leaves this code no room for a packet"
      :limit_too_high(limit) => "a datagram can have {max_limit} bytes, not {limit}"
      :bad_window(window) => "a window can be from one block to {max_window} packets, not {window}"
    }
  }
}

pub fn Settings.new(code: Code, stream: u32, limit: Int) -> Settings fails InvalidSettings {
  claim never panics
  claim succeeds == are_allowed(code, limit)
  claim if succeeds {
    result.code == code and result.stream == stream and result.starting_limit == limit
  }

  if code.shards() > max_shards { fail :too_many_shards(code.shards()) }
  if limit > max_limit { fail :limit_too_high(limit) }
  overhead = header_size + code.max_overhang()
  if limit <= overhead { fail :limit_too_low(limit) }

  Settings { code, stream, starting_limit: limit, overhead }
}

// The most bytes in any of the stream's packets.
pub fn Settings.max_packet(self) -> Size {
  claim result == @starting_limit - 20 - @code.max_overhang()

  @starting_limit - @overhead
}

// The claims are written in terms of these definitions.

// The most bytes in any of the stream's shards.
pub spec fn Settings.max_shard(self) -> Int { @starting_limit - 20 }

pub spec fn are_allowed(code: Code, limit: Int) -> Bool {
  code.sources + code.parities <= 255 and 20 + code.max_overhang() + 1 <= limit <= 65_507
}
