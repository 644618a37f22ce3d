// How addresses, prefixes, observations and batches are written.
import ./catalog { Batch }
import ./keys { Address, Prefix, address_bits }
import ./observation { Observation }

pub table LineProblem | message: LogLine {
  no_newline          | "there's no newline at its end, so it may be cut short"
  wrong_fields        | "expected ADDRESS TIME SIGNAL"
  bad_address         | "the address isn't 48 bits of hex, as in aa:bb:cc:dd:ee:ff"
  bad_time            | "the time isn't a whole number that fits in 64 bits"
  bad_signal          | "the signal isn't a whole number from -32768 to 32767"
}

// Reads a line such as "aa:bb:cc:dd:ee:ff 1700000000 -61\n".
pub fn parse_observation(line: [u8]) -> Observation {
  // Only the newline shows that a signal of -6 isn't the start of -61.
  if not line.ends_with("\n") { fail LineProblem.no_newline }

  [address_text, time_text, signal_text] = line.words().list() else fail LineProblem.wrong_fields
  address = parse_address(address_text) else fail LineProblem.bad_address
  time = time_text.to_int() else fail LineProblem.bad_time
  number = signal_text.to_int() else fail LineProblem.bad_signal
  signal = i16.of(number) else fail LineProblem.bad_signal
  Observation { address, time, signal }
}

pub fn format_observation(seen: Observation) -> Text {
  "{format_address(seen.address)} {seen.time} {seen.signal}\n"
}

pub fn format_batch(batch: Batch, is_withdrawn: Bool) -> Text {
  times = if batch.count() == 0 { "- -" } else { "{batch.earliest} {batch.latest}" }
  state = if is_withdrawn { "withdrawn" } else { "kept" }
  "{batch.number} {batch.name else "-"} {batch.count()} {times} {state}\n"
}

pub fn parse_address(text: [u8]) -> Address? {
  given = try parse_hex(text)
  if given.length == address_bits { given.bits } else { none }
}

// Reads hex digits as in "aa:bb:c", the first bits of some as in "aa:bb:c0/18", or "bits:10110".
pub fn parse_prefix(text: [u8]) -> Prefix? {
  if text.strip_prefix("bits:") is some(digits) { return (try parse_digits(digits, 1)).prefix() }

  (hex, length_text) = text.cut('/')
  given = try parse_hex(hex)
  length = if length_text is some(digits) { try digits.parse_digits(10) } else { given.length }
  if length > given.length { return none }

  LeadingBits { ..given, length }.prefix()
}

// The first `length` bits of an address.
data LeadingBits { bits: Address, length: BitCount }
type BitCount = Int where 0 <= it <= address_bits

fn LeadingBits.prefix(self) -> Prefix { Prefix.new(keys.key_of(@bits, 0), @length) }

// Reads hex digits, with either no separators or one after each pair. A group such as the "b" of
// "a:b:c" is refused, since some tools mean "0b" by it.
fn parse_hex(text: [u8]) -> LeadingBits? {
  if text.is_empty() { return none }
  if text.get(2) is not some(':' | '-') { return parse_digits(text, 4) }

  var digits = List<u8>()
  for at, byte in text {
    if at % 3 != 2 { digits.push(byte) } else if byte != text[2] { return none }
  }

  parse_digits(digits, 4)
}

fn parse_digits(digits: [u8], bits_each: Int) -> LeadingBits? {
  require bits_each == 1 or bits_each == 4

  length = try BitCount.of(digits.size * bits_each)
  if length == 0 { return LeadingBits { bits: 0, length } }

  value = try digits.parse_digits(1 << bits_each)
  LeadingBits { bits: value << (address_bits - length), length }
}

fn format_address(address: Address) -> Text {
  var text = ""
  for index in reverse 0..6 {
    text.add(((address >> (8 * index)) & 0xff).hex(2))
    if index > 0 { text.push(':') }
  }

  text
}
