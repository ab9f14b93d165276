// Bytes as little-endian words, which is how the claims describe parities and rows.

// Word number `word` of the bytes, as if there were zeros before and after them.
pub spec fn word_of(bytes: [u8], word: Int) -> u64 {
  opaque

  claim if word < 0 or 8 * word >= bytes.size { result == 0 }

  u64(byte_at(bytes, 8 * word))
    | u64(byte_at(bytes, 8 * word + 1)) <<% 8
    | u64(byte_at(bytes, 8 * word + 2)) <<% 16
    | u64(byte_at(bytes, 8 * word + 3)) <<% 24
    | u64(byte_at(bytes, 8 * word + 4)) <<% 32
    | u64(byte_at(bytes, 8 * word + 5)) <<% 40
    | u64(byte_at(bytes, 8 * word + 6)) <<% 48
    | u64(byte_at(bytes, 8 * word + 7)) <<% 56
}

pub spec fn byte_at(bytes: [u8], at: Int) -> u8 {
  if 0 <= at < bytes.size { bytes[at] } else { 0 }
}

pub proof fn word_has_bytes(bytes: [u8], word: Int) {
  claim every i in 0..8 {
    byte_of(word_of(bytes, word), i) == byte_at(bytes, 8 * word + i)
  }
}

pub proof fn same_bytes(a: u64, b: u64) {
  require every i in 0..8 { byte_of(a, i) == byte_of(b, i) }
  claim a == b
}

pub proof fn xor_is_by_byte(a: u64, b: u64) {
  claim every i in 0..8 { byte_of(a ^ b, i) == byte_of(a, i) ^ byte_of(b, i) }
}

pub proof fn xored_word(sum: [u8], a: [u8], word: Int, b: [u8], in_b: Int) {
  require every i in 0..8 {
    byte_at(sum, 8 * word + i) == byte_at(a, 8 * word + i) ^ byte_at(b, 8 * in_b + i)
  }

  claim word_of(sum, word) == word_of(a, word) ^ word_of(b, in_b)

  word_has_bytes(sum, word)
  word_has_bytes(a, word)
  word_has_bytes(b, in_b)
  xor_is_by_byte(word_of(a, word), word_of(b, in_b))
  same_bytes(word_of(sum, word), word_of(a, word) ^ word_of(b, in_b))
}

pub inline fn load_word(bytes: [u8], at: Int) -> u64 {
  require 0 <= at <= bytes.size - 8
  claim if at % 8 == 0 { result == word_of(bytes, at / 8) }

  bytes.load_le64(at)
}

pub inline fn store_word(edit bytes: [u8], at: Int, value: u64) {
  require 0 <= at <= bytes.size - 8
  claim if at % 8 == 0 {
    every word in 0..bytes.size {
      word_of(bytes, word) == if word == at / 8 { value } else { word_of(old bytes, word) }
    }
  }

  bytes.store_le64(at, value)
}

pub proof fn words_of_slice(bytes: [u8], first: Int, words: Int) {
  require first >= 0 and words >= 0 and 8 * (first + words) <= bytes.size

  spec slice = bytes[8 * first..8 * (first + words)]
  claim every word in 0..words { word_of(slice, word) == word_of(bytes, first + word) }
}

// An edit that stays between two words leaves the other words alone.
pub proof fn keeps_other_words(bytes: [u8], was: [u8], first: Int, end: Int) {
  require bytes.size == was.size
  require every at in 0..bytes.size { 8 * first <= at < 8 * end or bytes[at] == was[at] }
  claim every word in 0..bytes.size {
    first <= word < end or word_of(bytes, word) == word_of(was, word)
  }
}

pub proof fn xor_regroups(a: u64, b: u64, c: u64) { claim (a ^ b) ^ c == a ^ (b ^ c) }
