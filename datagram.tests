import ./code { Code }
import ./sender { Sender }

fn usual_settings() -> Settings { Settings.new(Code.new(3, 2), stream: 7, limit: 100) }

fn read_usual(bytes: [u8]) -> Header { read_header(usual_settings(), bytes) }

fn first_datagram(code: Code, stream: u32, limit: Int, size: Size) -> List<u8> {
  var sender = Sender.new(code, stream, limit)
  sender.send(List.filled(size, 1))[0]
}

fn forge(first: First, count: u8, index: u8, size: Size) -> List<u8> {
  write(usual_settings(), Header { first, count, index }, List.filled(size, 0))
}

test "a sender's headers read back" {
  var sender = Sender.new(Code.new(3, 2), stream: 7, limit: 100)
  datagrams = sender.send("a") + sender.flush() + sender.send("") + sender.send("b".repeat(56))
  expect (datagrams + sender.flush()).map(bytes => read_usual(bytes)) == [
    Header { first: 0, count: 0, index: 0 },
    Header { first: 0, count: 1, index: 0 },
    Header { first: 0, count: 1, index: 1 },
    Header { first: 1, count: 0, index: 0 },
    Header { first: 1, count: 0, index: 1 },
    Header { first: 1, count: 2, index: 0 },
    Header { first: 1, count: 2, index: 1 },
  ]
}

test "a datagram that's cut anywhere, or padded, is refused" {
  bytes = first_datagram(Code.new(3, 2), 7, 100, 5)
  expect read_usual(bytes[..each(0..bytes.size)]) fails :cut
  expect read_usual(bytes + [0]) fails :padded
}

test "a datagram from a sender with other settings is refused" {
  expect read_usual(first_datagram(Code.new(3, 2), 8, 100, 5)) fails :other_stream(8)
  expect read_usual(first_datagram(Code.new(4, 2), 7, 100, 5)) fails :other_code
  expect read_usual(first_datagram(Code.new(3, 1), 7, 100, 5)) fails :other_code
  expect read_usual(first_datagram(Code.new(3, 2), 7, 200, 81)) fails :over_limit

  // This one is within the limit, but its parities wouldn't be.
  expect read_usual(first_datagram(Code.new(3, 2), 7, 200, 57)) fails :bad_header
}

fn is_accepted(count: u8, index: u8, size: Size) -> Bool {
  _ = read_usual(forge(max_first, count, index, size)) catch :bad_header { return false }
  true
}

test is_accepted {
  0, 2, 56 => true
  0, 3, 56 => false
  3, 2, 24 => false
  4, 0, 8  => false
  3, 0, 7  => false
  3, 0, 8  => true
  3, 0, 64 => true
  3, 0, 65 => false
  3, 1, 23 => false
  3, 1, 24 => true
  2, 1, 15 => false
  2, 1, 72 => true
  2, 1, 73 => false
}

test "another version, or a number that no stream reaches, is refused" {
  var version = forge(0, 0, 0, 5), number = forge(0, 0, 0, 5)
  version[each(0, 1)] += 1
  number.store_be64(8, each(max_first + 1, 1 << 63, u64.max_value()))
  expect read_usual(version) fails :bad_header
  expect read_usual(number) fails :bad_header
}
