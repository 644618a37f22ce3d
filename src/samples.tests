// Generated inputs that the tests share.
import ./keys { Address }

// Few enough addresses that they often repeat, and that differ in the highest bits, the lowest
// and one in between.
pub data Sample { high: Two, middle: Bool, low: Two }
pub type Two = Int where 0 <= it < 4

pub fn Sample.address(self) -> Address { (@high << 46) | (Int(@middle) << 24) | @low }

// Page sizes with room for 2, 3 and 5 slots, so that a few records make a deep tree.
pub table SmallPage | bytes: Int {
  two_slots         | 46
  three_slots       | 68
  five_slots        | 128
}
