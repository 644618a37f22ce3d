// Repeated options, and the help.
import io
import server/scenarios { CommandResult, run_command }
import ../main { files_of, north, printed, refused, stop_early, with_machine, with_two_radios }

fn given_twice(option: Str) -> CommandResult { refused(2, "{option} was given twice (see --help)") }

test "a repeated option is refused, and takes no name" with scenarios {
  with_machine(files: [("north.txt", north[2] + north[0])], () => {
    expect run_command("add u north.txt --name north") == printed("committed batch 1: 2 added\n")
    expect run_command("add u north.txt --name east --name south") == given_twice("--name")
    expect run_command("add u --name south", input: "00:1a:2b:3c:4d:5e 40 -55\n")
      == printed("committed batch 2: 1 added\n")
    expect run_command("scan u --batch south --batch north") == given_twice("--batch")
    expect run_command("lookup u 00:1a:2b:3c:4d:5e -n 5 --limit 5") == given_twice("--limit")
  })
}

fn spellings(option: Str, value: Str) -> List<Text> {
  long: List<Text> = ["{option} {value}", "{option}={value}"]
  if option == "--limit" { long + ["-n {value}", "-n{value}"] } else { long }
}

test "each command refuses a repeated option, with any value, spelling or position" with scenarios {
  set_time_limit(120s)
  with_two_radios(() => {
    token = stop_early("scan t -n 0", "")
    (verb, operands, option, one, other) = each(
      ("add", "t north.txt", "--name", "east", "west"),
      ("add", "new north.txt", "--name", "east", "west"),
      ("scan", "t -n 1", "--batch", "north", "2"),
      ("scan", "t --batch 1", "--limit", "5", "0"),
      ("lookup", "t 001a2b3c4d5e", "--batch", "north", "2"),
      ("lookup", "t 001a2b3c4d5e", "--limit", "5", "0"),
      ("resume", "t CURSOR", "--limit", "5", "0"),
    )

    (files, rest) = (files_of("t"), operands.replace("CURSOR", token))
    for first in spellings(option, one) {
      for second in spellings(option, one) + spellings(option, other) {
        expect run_command("{verb} {rest} {first} {second}") == given_twice(option)
        expect run_command("{verb} {first} {rest} {second}") == given_twice(option)
      }
    }

    expect files_of("t") == files and not io.exists("new")
    for once in spellings(option, one) { expect run_command("{verb} {rest} {once}").exit_code == 0 }
  })
}

test "the help gives --batch" with scenarios {
  with_machine(() => {
    expect run_command(each("--help", "scan --help", "lookup --help")).stdout
      .contains("--batch BATCH")
  })
}
