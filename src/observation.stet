// What a surveyor records when an access point is heard.
import ./keys { Address }

pub data Observation { address: Address, time: Int, signal: i16 }
