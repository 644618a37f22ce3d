// What a user may call a batch.

const max_bytes = 64

// One that was all digits would be taken for a batch's number.
pub type Name = Text where 1 <= it.size <= max_bytes and is_well_spelled(it)

// How a user says which batch is meant.
pub type NumberOrName = number(Int) | name(Name)

fn is_well_spelled(text: [u8]) -> Bool {
  text.first() is some(first)
    and is_letter_or_digit(first)
    and text.all(byte => is_letter_or_digit(byte) or byte is '.' | '_' | '-')
    and not text.all(byte => byte.is_digit())
}

fn is_letter_or_digit(byte: u8) -> Bool { byte is 'a'..='z' | 'A'..='Z' | '0'..='9' }

test "a name can have letters, digits, dots, underscores and hyphens" {
  text = each("a", "Z", "2027-01-06.north", "1.0", "1_000", "0x1", "7-", "a".repeat(64))
  expect Name.of(text) == text
}

test "a name can't be empty, too long or all digits, or have a character out of place" {
  text = each("", "7", "007", ".a", "_a", "-a", "a b", "a/b", "a\n", "é", "a+", "a".repeat(65))
  expect Name.of(text) is none and Name.of("9".repeat(each(19, 64))) is none
}
