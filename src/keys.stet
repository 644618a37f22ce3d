// The keys that the tree branches on, and runs of their leading bits.
//
// A key is a hardware address followed by a serial number, which counts the observations in the
// order that they were added. The serial number makes each key unique, so an address with more
// observations than fit in a page splits like anything else, and a cursor can point between them.
import bytes { Bytes }

pub const address_bits = 48
pub const serial_bits = 48
pub const key_bits = address_bits + serial_bits
pub const max_serial = (1 << serial_bits) - 1
pub const max_key: Key = (i128(1) << key_bits) - 1

pub type Address = Int where 0 <= it < 1 << address_bits
pub type Serial = Int where 0 <= it < 1 << serial_bits
pub type Key = i128 where 0 <= it < 0x1_0000_0000_0000_0000_0000_0000

pub type BitIndex = Int where 0 <= it < key_bits
pub type PrefixLength = Int where 0 <= it <= key_bits

// The serial numbers from `first` to just before `end`. Those of one batch are such a run.
pub data Run { first: Serial, end: Serial }

pub Run is Bytes { is_saved = true }

// What `has` means. Claims use this one, so that a slip in the code can't change them too.
pub spec fn Run.spans(self, serial: Int) -> Bool { @first <= serial < @end }

pub fn Run.has(self, serial: Serial) -> Bool {
  claim result == @spans(serial)

  @first <= serial < @end
}

pub fn Run.count(self) -> Int { @end - @first }

pub fn Run.is_empty(self) -> Bool { @end <= @first }

pub fn key_of(address: Address, serial: Serial) -> Key {
  claim address_of(result) == address and serial_of(result) == serial

  (i128(address) << serial_bits) | i128(serial)
}

pub fn address_of(key: Key) -> Address { Int(key >> serial_bits) }

pub fn serial_of(key: Key) -> Serial { Int(key & ((1 << serial_bits) - 1)) }

pub proof fn keys_sort_by_address_and_then_serial(a: Key, b: Key) {
  claim (a < b) == ((address_of(a), serial_of(a)) < (address_of(b), serial_of(b)))
}

// Bit 0 is the address's most significant bit.
pub fn has_bit(key: Key, index: BitIndex) -> Bool { ((key >> (key_bits - 1 - index)) & 1) == 1 }

// The keys that begin with the first `length` bits of `first`, whose other bits are zero.
pub type Prefix { pub readonly first: Key, pub readonly length: PrefixLength }
  claim (@first & trailing_mask(@length)) == 0

pub Prefix is Bytes

fn trailing_mask(length: PrefixLength) -> Key { (i128(1) << (key_bits - length)) - 1 }

// Returns the first `length` bits of the key.
pub fn Prefix.new(key: Key, length: PrefixLength) -> Prefix {
  Prefix { first: key & ~trailing_mask(length), length }
}

// Returns the longest prefix that the two keys share.
pub fn Prefix.common(a: Key, b: Key) -> Prefix {
  claim result.covers(a) and result.covers(b)
  claim if result.length < key_bits { has_bit(a, result.length) != has_bit(b, result.length) }

  length = key_bits - bit_width(a ^ b)
  proof agree_up_to_first_difference(a, b, length)
  Prefix.new(a, length)
}

proof fn agree_up_to_first_difference(a: Key, b: Key, length: PrefixLength) {
  require ((a ^ b) >> (key_bits - length)) == 0

  claim Prefix.new(a, length).covers(a) and Prefix.new(a, length).covers(b) by bits
  claim if length < key_bits and ((a ^ b) >> (key_bits - length - 1)) == 1 {
    has_bit(a, length) != has_bit(b, length)
  } by bits
}

fn bit_width(key: Key) -> PrefixLength {
  claim (key >> result) == 0
  claim if result > 0 { (key >> (result - 1)) == 1 }

  high = u64(key >> 64)
  if high != 0 { 64 + high.bit_width() } else { u64(key).bit_width() }
}

pub fn Prefix.last(self) -> Key {
  claim result >= @first

  @first | trailing_mask(@length)
}

pub fn Prefix.covers(self, key: Key) -> Bool { @first <= key <= @last() }

// What "begins with" means, said one bit at a time.
pub proof fn a_prefix_covers_the_keys_that_begin_with_it(
  pattern: Key,
  length: PrefixLength,
  key: Key,
) {
  claim Prefix.new(pattern, length).covers(key) == every index in 0..96 {
    if index < length { has_bit(key, index) == has_bit(pattern, index) }
  } by bits
}

test "a prefix covers one run of keys" {
  prefix = Prefix.new(key_of(0xaabb_ccdd_eeff, 7), 20)
  expect prefix.first == key_of(0xaabb_c000_0000, 0)
  expect prefix.last() == key_of(0xaabb_cfff_ffff, 0xffff_ffff_ffff)
}

test "a common prefix can end in the address or in the serial number" {
  expect Prefix.common(key_of(0, 0), key_of(1 << 47, 0)).length == 0
  expect Prefix.common(key_of(4, 9), key_of(5, 2)).length == 47
  expect Prefix.common(key_of(4, 8), key_of(4, 9)).length == 95
  expect Prefix.common(key_of(4, 8), key_of(4, 8)).length == 96
}
