// What the tests in store/ share.
import ./samples { Sample }

data Heard { from: Sample, time: Int, signal: i16 }

type Limit = Int where 0 <= it <= 4

type Pick = Int where 0 <= it < 1000

fn batch_of(heard: [Heard]) -> List<Observation> {
  heard.map(one => Observation { address: one.from.address(), time: one.time, signal: one.signal })
}

// Returns observations of five addresses, which the time tells apart.
fn numbered(from: Int, to: Int) -> List<Observation> {
  List.filled_by(to - from, i => Observation { address: (from + i) % 5, time: from + i, signal: 0 })
}

// The model: what the spec says that a scan returns.
fn matching(added: [Observation], pattern: Int, bits: Int) -> List<Observation> {
  added
    .filter(one => (one.address >> (48 - bits)) == (pattern >> (48 - bits)))
    .sorted_by(one => one.address)
}

fn prefix(pattern: Int, bits: Int) -> Prefix { Prefix.new(keys.key_of(pattern, 0), bits) }

fn Snapshot.list(self, pattern: Int = 0, bits: Int = 0) -> List<Observation> {
  var found = List<Observation>()
  rest = @scan(@begin(prefix(pattern, bits)), none, one => found.push(one))
  expect rest is none
  found
}

// Each run opens the store again and reads its cursor from a token, as a later process would.
fn resume(token: Str, limit: Size?, edit found: List<Observation>) -> Text? {
  from = cursor.from_token(token) else panic("the token doesn't read back")
  open("s").scan(from, limit, one => found.push(one)).map(rest => rest.token())
}

fn verified_count() -> Int { open("s").verify().observations }

fn store_folder() -> io.Folder { io.Folder.open_to_edit("s") }

fn saved_head() -> Head { read_committed_head(store_folder()) }

fn files() -> List<(Text, List<u8>)> {
  io.list_names("s").map(name => (copy name, io.read("s/{name}")))
}

fn pages_under(roots: [Link]) -> List<Int> {
  is_live = tree.live_pages(open("s").pages, roots)
  List.filled_by(is_live.size, page => page).filter(page => is_live[page])
}
