import codec
import zigzag { Code, InvalidSettings, PacketTooLong, Refused, Sender }
import ./plain
import ./samples { packets_of, sizes }

fn longest_packet(sources: Int, parities: Int, limit: Int) -> Int {
  Sender.new(Code.new(sources, parities), stream: 7, limit).max_packet_size()
}

test longest_packet {
  8, 4, 1472       => 1332
  10, 4, 1472      => 1300
  20, 5, 1472      => 1140
  32, 8, 1472      => 452
  3, 2, 45         => 1
  255, 0, 65_507   => 65_479
  1, 254, 29       => 1
  128, 127, 65_507 => 1471
}

test "settings that no datagram can carry are refused" {
  expect longest_packet(3, 2, 44) fails :limit_too_low(44)
  expect longest_packet(3, 2, Int.min_value()) fails :limit_too_low(_)
  expect longest_packet(3, 2, 65_508) fails :limit_too_high(65_508)
  expect longest_packet(200, 56, 65_507) fails :too_many_shards(256)
}

test "each packet gives its datagram at once, and a block's last gives the parities too" {
  var sender = Sender.new(Code.new(3, 2), stream: 7, limit: 100)
  packets = packets_of([5, 57, 0, 56])
  expect sizes(sender.send(packets[0])) == [25]
  expect sender.send(packets[1]) fails PacketTooLong { size: 57, max: 56 }
  expect sizes(sender.send(packets[2])) == [20]

  last = sender.send(packets[3])
  expect sizes(last) == [76, 84, 100]
  expect last.map(datagram => copy datagram[20..])
    == [packets[3]] + plain.encode([packets[0], packets[2], packets[3]], 2)
}

test "a flush gives a short block's parities, once" {
  var sender = Sender.new(Code.new(3, 2), stream: 7, limit: 100)
  expect sender.flush().is_empty()

  packets = packets_of([9, 4])
  for packet in packets { expect sender.send(packet).size == 1 }
  expect sender.flush().map(datagram => copy datagram[20..]) == plain.encode(packets, 2)
  expect sender.flush().is_empty()
}

test "headers have the layout in README.md" {
  var sender = Sender.new(Code.new(3, 2), stream: 0xC0FF_EE01, limit: 400)
  var datagrams = sender.send("a") + sender.flush() + sender.send("")
  datagrams += sender.send("b".repeat(258)) + sender.flush()
  expect datagrams.map(datagram => codec.hex(datagram[..20]))
    == [
      "5a01 03 02 c0ffee01 0000000000000000 00 00 0001",
      "5a01 03 02 c0ffee01 0000000000000000 01 00 0009",
      "5a01 03 02 c0ffee01 0000000000000000 01 01 0009",
      "5a01 03 02 c0ffee01 0000000000000001 00 00 0000",
      "5a01 03 02 c0ffee01 0000000000000001 00 01 0102",
      "5a01 03 02 c0ffee01 0000000000000001 02 00 010a",
      "5a01 03 02 c0ffee01 0000000000000001 02 01 0112",
    ].map(header => header.replace(" ", ""))
}

test "the longest packets are within the limit, wherever their block ends" {
  code = Code.new(each(1..=6), each(0..=6))
  var sender = Sender.new(code, stream: 7, limit: 200), datagrams = List<List<u8>>()
  for count in 1..=code.sources {
    for packet in packets_of(List.filled(count, sender.max_packet_size())) {
      datagrams += sender.send(packet)
    }

    datagrams += sender.flush()
  }

  expect sizes(datagrams).max() == if code.parities == 0 { 192 } else { 200 }
}

test "a stream's failures say what's wrong" {
  settings: List<InvalidSettings> = [
    :too_many_shards(256),
    :limit_too_low(44),
    :limit_too_high(65_508),
    :bad_window(2),
  ]
  expect settings.map(failure => "{failure}") == [
    "a stream's blocks can have 255 shards, not 256",
    "a limit of 44 bytes leaves this code no room for a packet",
    "a datagram can have 65507 bytes, not 65508",
    "a window can be from one block to 65536 packets, not 2",
  ]

  too_long = PacketTooLong { size: 57, max: 56 }
  expect "{too_long}" == "a packet can have 56 bytes, not 57"

  reasons: List<Refused> = [
    :over_limit,
    :cut,
    :padded,
    :other_stream(8),
    :other_code,
    :bad_header,
    :conflicting,
  ]
  expect reasons.map(reason => "{reason}") == [
    "the datagram is over the limit",
    "the datagram has been cut short",
    "the datagram is longer than its header says",
    "the datagram is from stream 8",
    "the datagram is from a sender with another code",
    "no sender would write the datagram's header",
    "the datagram contradicts one that's already here",
  ]
}
