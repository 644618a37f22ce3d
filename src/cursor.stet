// What's left of a scan. A cursor names keys and never pages, so no split can affect it.
import bytes { Bytes }
import codec
import ./checksummed
import ./history { BatchId }
import ./keys { Key, Prefix, Serial, serial_of }
import ./withdrawals { Withdrawal }

pub data Cursor {
  store_id: u64,
  first: Key,
  last: Key,
  horizon: Serial,  // observations from this serial number on came after the scan began
  last_batch: BatchId? = none,  // the one that ended at the horizon, unless it had no id
  last_withdrawal: Withdrawal? = none,  // any after this one came after the scan began
}

Cursor is Bytes { is_saved = true }

// Begins a scan of a store that holds this many observations.
pub fn begin(
  store_id: u64,
  prefix: Prefix,
  observations: Serial,
  last_batch: BatchId?,
  last_withdrawal: Withdrawal?,
) -> Cursor {
  claim every key: Key {
    result.wants(key) == (prefix.covers(key) and serial_of(key) < observations)
  }

  Cursor {
    store_id,
    first: prefix.first,
    last: prefix.last(),
    horizon: observations,
    last_batch,
    last_withdrawal,
  }
}

// Says whether the key is left to the scan, which passes it on unless it had been withdrawn.
pub fn Cursor.wants(self, key: Key) -> Bool { @first <= key <= @last and serial_of(key) < @horizon }

// Returns what's left once every key below `next` has been passed on.
pub fn Cursor.stopped_at(self, next: Key) -> Cursor {
  require @wants(next)
  claim every key: Key { result.wants(key) == (@wants(key) and key >= next) }

  Cursor { ..self, first: next }
}

// A scan stops after `taken` of its keys, and is resumed once the store also has `added`. The two
// runs then cover just what one would have: no key is skipped, repeated or new.
pub proof fn resuming_neither_skips_nor_repeats(
  cursor: Cursor,
  wanted: [Key],
  taken: Size,
  added: [Key],
) {
  require taken < wanted.size
  require every key in wanted { cursor.wants(key) }
  require every i in 0..wanted.size {
    every j in 0..i { wanted[j] < wanted[i] }
  }

  require every key in added { serial_of(key) >= cursor.horizon }

  spec resumed = cursor.stopped_at(wanted[taken])
  claim every i in 0..wanted.size { resumed.wants(wanted[i]) == (i >= taken) }
  claim every key in added { not resumed.wants(key) }
}

// Returns the cursor as one word, for the user to save.
pub fn Cursor.token(self) -> Text { codec.hex(checksummed.wrap(bytes.encode(self))) }

pub fn from_token(token: [u8]) -> Cursor? {
  wrapped = try codec.from_hex(token)
  bytes.try_decode<Cursor>(try checksummed.unwrap(wrapped))
}

pub proof fn a_token_reads_back(cursor: Cursor) { claim from_token(cursor.token()) == cursor }

test "a token with a wrong digit, or that's cut short, is refused" {
  last = Withdrawal { order: 2, batch: 5, id: -3 }
  token = begin(7, Prefix.new(keys.key_of(0xaabb_cc00_0000, 0), 24), 1000, 9, last).token()
  at = each(0..token.size)
  var mistyped = copy token.bytes
  mistyped[at] = if mistyped[at] == '0' { '1' } else { '0' }
  expect from_token(mistyped) is none
  expect from_token(token.bytes[..at]) is none
}
