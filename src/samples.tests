// Generated inputs that the tests share.
import ./keys { Address }

// Few enough addresses that they often repeat, and that differ in the highest bits, the lowest
// and those in between. They include the first address and the last.
pub data Sample { high: Two, middle: Middle, low: Two }
pub type Two = Int where 0 <= it < 4

pub table Middle | bits: Address {
  zeros          | 0
  one_bit        | 0x0000_0100_0000
  ones           | 0x3fff_ffff_fffc
}

pub fn Sample.address(self) -> Address { (@high << 46) | @middle.bits | @low }

// Page sizes so small that a few records make a deep tree.
pub const two_slots = 46
pub const three_slots = 68
pub const five_slots = 128

pub table SmallPage | bytes: Int {
  smallest          | two_slots
  small             | three_slots
  larger            | five_slots
}
