// Generated inputs that the tests share.
import ./keys { Address }

// Few enough addresses that they often repeat, and that differ in the highest bits, the lowest
// and those in between. They include the first address and the last.
pub data Sample { high: Two, middle: Middle, low: Two }
pub type Two = Int where 0 <= it < 4

pub table Middle | bits: Address {
  zeros          | 0
  one_bit        | 0x0000_0100_0000
  ones           | 0x3fff_ffff_fffc
}

pub fn Sample.address(self) -> Address { (@high << 46) | @middle.bits | @low }

// Page sizes with room for 2, 3 and 5 slots, so that a few records make a deep tree.
pub table SmallPage | bytes: Int {
  two_slots         | 46
  three_slots       | 68
  five_slots        | 128
}
