import codec
import ./samples { two_slots }

test "a leaf reads back as it was written" (records: List<Record>) {
  fitting = records.first_items(capacity(4096))
  expect decode_leaf(encode_leaf(fitting, 4096)) == fitting
}

test "a directory reads back as it was written" (slots: List<(Key, PrefixLength, u8, u32, u32)>) {
  links = slots.first_items(capacity(4096)).map(((key, length, height, page, checksum)) => {
    Link { prefix: Prefix.new(key, length), height, page, checksum }
  })

  expect decode_directory(encode_directory(links, 4096)) == links
}

// Existing stores hold these bytes, so they can't change.
test "the layout of a page is fixed" {
  key = keys.key_of(0xaabb_ccdd_eeff, 0x0102_0304_0506)
  leaf = encode_leaf([Record { key, time: -2, signal: -61 }], two_slots)
  expect codec.hex(leaf)
    == "0001" + "aabbccddeeff010203040506" + "fffffffffffffffe" + "ffc3" + "00".repeat(22)

  link = Link { prefix: Prefix.new(key, 20), height: 3, page: 258, checksum: 0xdead_beef }
  expect codec.hex(encode_directory([link], two_slots))
    == "0001" + "aabbc0000000000000000000" + "1403" + "00000102" + "deadbeef" + "00".repeat(22)
}

test "a page that can't have been written is refused" {
  expect decode_leaf([]) is none
  expect decode_leaf(concat([[0, 2], List.filled(43, u8(0))])) is none
  expect decode_directory(concat([[0, 1], List.filled(22, u8(97))])) is none
}
