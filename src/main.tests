// What the tests in commands/ share. They run the real main on a simulated machine.
import io
import server/scenarios { CommandResult, run_command, write_file }
import ./head { Head }
import ./samples { three_slots }

pub fn printed(stdout: Str) -> CommandResult { CommandResult { stdout } }

pub fn refused(exit_code: Int, message: Str) -> CommandResult {
  CommandResult { exit_code, stderr: "apradix: {message}\n" }
}

// Returns observations of five addresses, which the time tells apart.
pub fn numbered(from: Int, to: Int) -> Text {
  List.filled_by(to - from, i => "00:00:00:00:00:0{(from + i) % 5} {from + i} -50\n").join("")
}

// Returns these lines in the order that a scan prints them.
pub fn in_address_order(lines: [Text]) -> List<Text> { lines.sorted_by(line => line[..17]) }

// What a scan prints, if these are all the lines that were added.
pub fn scanned(added: Str) -> CommandResult {
  printed(in_address_order(added.lines().map(line => "{line}\n")).join(""))
}

// Expects a command to print these lines and then a cursor, and returns the cursor.
pub fn stop_early(command: Str, lines: Str) -> Text {
  output = run_command(command)
  (before, some(token)) = output.stdout.cut_text("cursor ") else panic("no cursor was printed")
  expect output.exit_code == 0 and before == lines
  token.trim_end()
}

pub fn files_of(store: Str) -> (List<u8>?, List<u8>?) {
  (contents_of("./{store}/head"), contents_of("./{store}/pages"))
}

fn contents_of(path: Path) -> List<u8>? {
  io.read(path) catch io.Error { reason: :missing, .. } { return none }
}

// Runs a test's commands on a machine that has just these files.
pub fn with_machine(files: [(Str, [u8])] = [], scene: fn()) {
  scenarios.run(main, autostart: false, files: files, scene)
}

const survey = """
  f0:9f:c2:00:00:01 1700000003 -70
  00:1a:2b:3c:4d:5e 1700000002 -61

  F0-9F-C2-80-00-00 1700000001 -48
  001a2b3c4d5e 1700000000 -63

  """

const by_address = [
  "00:1a:2b:3c:4d:5e 1700000002 -61\n",
  "00:1a:2b:3c:4d:5e 1700000000 -63\n",
  "f0:9f:c2:00:00:01 1700000003 -70\n",
  "f0:9f:c2:80:00:00 1700000001 -48\n",
]

pub fn rows(from: Int, to: Int) -> Text { by_address[from..to].join("") }

// Runs a test's commands on a machine that has the survey in the store "s".
pub fn with_survey(scene: fn()) {
  with_machine(files: [("survey", survey)], () => {
    expect run_command("add s survey") == printed("committed batch 1: 4 added\n")
    scene()
  })
}

pub const north = [
  "00:1a:2b:3c:4d:5e 30 -61\n",
  "00:1a:2b:3c:4d:5e 10 -63\n",
  "f0:9f:c2:00:00:01 50 -70\n",
  "f0:9f:c2:80:00:00 20 -48\n",
]

pub const second_radio = [
  "00:1a:2b:3c:4d:5e 30 -61\n",
  "00:1a:2b:3c:4d:5e 5 -90\n",
  "00:1a:2b:3c:4d:5e 30 -61\n",
  "f0:9f:c2:ff:00:00 40 -55\n",
]

// Runs a test's commands on a store "t" of three batches: "north", one with no name that shares a
// line with it, and the empty "idle". The first two are listed above as a scan prints them.
pub fn with_two_radios(scene: fn()) {
  with_machine(() => {
    write_file("north.txt", north[2] + north[0] + north[1] + north[3])
    input = second_radio[0] + second_radio[3] + second_radio[1] + second_radio[2]
    expect run_command("add t north.txt --name north") == printed("committed batch 1: 4 added\n")
    expect run_command("add t", input) == printed("committed batch 2: 4 added\n")
    expect run_command("add t --name idle") == printed("committed batch 3: 0 added\n")
    scene()
  })
}

// Runs a test's commands on a store with three slots to a page, so that adding the file "a" or "b"
// splits leaves and directories, reuses free pages and grows the file.
pub fn with_small_pages(scene: fn()) {
  with_machine(() => {
    write_file("s/head", Head { store_id: 1, page_size: three_slots }.encode())
    write_file("a", numbered(8, 18))
    write_file("b", numbered(18, 22))
    expect run_command("add s", input: numbered(0, 6)).exit_code == 0
    expect run_command("add s", input: numbered(6, 8)).exit_code == 0
    scene()
  })
}

// More than any command makes, on the stores of `with_small_pages`.
pub const most_operations = 100
