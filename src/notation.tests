fn prefix(address: Address, length: Int) -> Prefix { Prefix.new(keys.key_of(address, 0), length) }

test "an observation reads back as it was written" (seen: Observation) {
  expect parse_observation(format_observation(seen)) == seen
}

test "an address is written in lower case, and read in any common form" {
  expect format_address(0x00ab_cd01_02ff) == "00:ab:cd:01:02:ff"
  expect parse_address(each("00:ab:cd:01:02:ff", "00-AB-CD-01-02-FF", "00abCD0102ff"))
    == 0x00ab_cd01_02ff
}

test "a misspelled address is refused" {
  expect parse_address(
    each(
      "",
      "00:ab:cd:01:02",
      "00:ab:cd:01:02:ff:00",
      "0:ab:cd:1:2:ff",
      "00:ab-cd:01:02:ff",
      "00:ab:cd:01:02:fg",
      "+0abcd0102ff",
      "00abcd:0102ff",
    )
  ) is none
}

test "each mistake in a line has its own message" {
  expect parse_observation(" 000000000001\t-9  +5 \n")
    == Observation { address: 1, time: -9, signal: 5 }
  expect parse_observation("000000000001 5 6") fails :no_newline
  expect parse_observation("000000000001 5\n") fails :wrong_fields
  expect parse_observation("000000000001 5 6 7\n") fails :wrong_fields
  expect parse_observation("01 5 6\n") fails :bad_address
  expect parse_observation("000000000001 9223372036854775808 6\n") fails :bad_time
  expect parse_observation("000000000001 5 32768\n") fails :bad_signal
  expect parse_observation("000000000001 5 -61.5\n") fails :bad_signal
}

test "a prefix is hex digits, the first bits of some, or bits" {
  expect parse_prefix("aa:bb:cc") == prefix(0xaabb_cc00_0000, 24)
  expect parse_prefix("aa:bb:") == prefix(0xaabb_0000_0000, 16)
  expect parse_prefix("aa:bb:c") == prefix(0xaabb_c000_0000, 20)
  expect parse_prefix("0b10") == prefix(0x0b10_0000_0000, 16)
  expect parse_prefix("aa:bb:ff/18") == prefix(0xaabb_c000_0000, 18)
  expect parse_prefix("ff/0") == prefix(0, 0)
  expect parse_prefix("bits:00101") == prefix(0x2800_0000_0000, 5)
  expect parse_prefix("bits:") == prefix(0, 0)
}

test "every run of an address's bits can be written both ways" (
  address: Address,
  length: BitCount,
) {
  expect parse_prefix("{format_address(address)}/{length}") == prefix(address, length)
  expect parse_prefix("bits:{address.to_radix(2, 48).first_bytes(length)}")
    == prefix(address, length)
}

test "a misspelled prefix is refused" {
  expect parse_prefix(each("", "/0", "aa/9", "aa/", "aa/-1", "a:b", "bits:2", "bits:1/1")) is none
  expect parse_prefix("bits:" + "0".repeat(49)) is none
  expect parse_prefix("0".repeat(13)) is none
}
