// What's left of a scan. A cursor names keys and never pages, so no split can affect it.
import bytes { Bytes }
import codec
import ./checksummed
import ./history { BatchId }
import ./keys { Key, Prefix, Run, Serial, serial_of }
import ./withdrawals { Withdrawal }

pub data Cursor {
  position: Position,
  only: Run? = none,  // the serial numbers of the batch that was asked for, if one was
}

// The keys that a scan has yet to reach, and the state of the store when it began.
pub data Position {
  store_id: u64,
  first: Key,
  last: Key,
  horizon: Serial,  // observations from this serial number on came after the scan began
  last_batch: BatchId? = none,  // the one that ended at the horizon, unless it had no id
  last_withdrawal: Withdrawal? = none,  // any after this one came after the scan began
}

Position is Bytes { is_saved = true }

// Begins a scan of a store that holds this many observations.
pub fn begin(
  store_id: u64,
  prefix: Prefix,
  observations: Serial,
  last_batch: BatchId?,
  last_withdrawal: Withdrawal?,
) -> Cursor {
  claim every key: Key {
    result.wants(key) == (prefix.covers(key) and serial_of(key) < observations)
  }

  position = Position {
    store_id,
    first: prefix.first,
    last: prefix.last(),
    horizon: observations,
    last_batch,
    last_withdrawal,
  }

  Cursor { position }
}

// Says whether the key is left to the scan, which passes it on unless it had been withdrawn.
pub fn Cursor.wants(self, key: Key) -> Bool {
  serial = serial_of(key)
  @position.first <= key <= @position.last
    and serial < @position.horizon
    and (@only is none or (@only is some(run) and run.has(serial)))
}

// Returns where to go on from a key that isn't wanted, past its address's keys in other batches.
pub fn Cursor.skip_from(self, key: Key) -> Key {
  claim every other: Key {
    if key <= other < result { not @wants(other) }
  }

  run = @only else return key
  keys.key_of(
    keys.address_of(key),
    if serial_of(key) < run.end { run.first } else { keys.max_serial },
  )
}

// Returns what's left once every key below `next` has been passed on.
pub fn Cursor.stopped_at(self, next: Key) -> Cursor {
  require @wants(next)
  claim every key: Key { result.wants(key) == (@wants(key) and key >= next) }

  Cursor { ..self, position: Position { ..@position, first: next } }
}

// A scan stops after `taken` of its keys, and is resumed once the store also has `added`. The two
// runs then cover just what one would have: no key is skipped, repeated or new.
pub proof fn resuming_neither_skips_nor_repeats(
  cursor: Cursor,
  wanted: [Key],
  taken: Size,
  added: [Key],
) {
  require taken < wanted.size
  require every key in wanted { cursor.wants(key) }
  require every i in 0..wanted.size {
    every j in 0..i { wanted[j] < wanted[i] }
  }

  require every key in added { serial_of(key) >= cursor.position.horizon }

  spec resumed = cursor.stopped_at(wanted[taken])
  claim every i in 0..wanted.size { resumed.wants(wanted[i]) == (i >= taken) }
  claim every key in added { not resumed.wants(key) }
}

// Returns the cursor as one word, for the user to save. Any run follows the position, so that a
// token with none is spelled as it was before there were runs, and an earlier version refuses one
// that it would get wrong.
pub fn Cursor.token(self) -> Text {
  var payload = bytes.encode(@position)
  if @only is some(run) { payload.append(bytes.encode(run)) }
  codec.hex(checksummed.wrap(payload))
}

pub fn from_token(token: [u8]) -> Cursor? {
  wrapped = try codec.from_hex(token)
  payload = try checksummed.unwrap(wrapped)
  var at = 0
  position = try bytes.try_decode_at<Position>(payload, edit at)
  only: Run? = if at == payload.size { none } else { try bytes.try_decode<Run>(payload[at..]) }
  Cursor { position, only }
}

pub proof fn a_token_reads_back(cursor: Cursor) { claim from_token(cursor.token()) == cursor }

test "a token with a wrong digit, or that's cut short, is refused" {
  last = Withdrawal { order: 2, batch: 5, id: -3 }
  whole = begin(7, Prefix.new(keys.key_of(0xaabb_cc00_0000, 0), 24), 1000, 9, last)
  token = each(whole, Cursor { ..whole, only: Run { first: 30, end: 500 } }).token()
  at = each(0..token.size)
  var mistyped = copy token.bytes
  mistyped[at] = if mistyped[at] == '0' { '1' } else { '0' }
  expect from_token(mistyped) is none
  expect from_token(token.bytes[..at]) is none
}

test "a token reads back" (cursor: Cursor) { expect from_token(cursor.token()) == cursor }

// The last version without `--batch` printed these, so never make them again.
test "a token for all batches is spelled as it was" {
  token = each(
    "86fd142b1fc090929af8bbfeff3f7099394115694821e01e0100000000000202621bffffffff1fffffffffffffff"
      + "ff1fe9261b1f9fe22808a2c51601",
    "86fd142b1fc090929af8bbfeff3fabbce9514035c31b83d85dbb63f8c53f0e437a2c41ceed4401021e0100000000"
      + "000204621bffffffff1fffffffffffffffff1fe9261b1f9fe22808047ab849",
  )

  expect from_token(token) is some(cursor) and cursor.only is none and cursor.token() == token
}
