// Commands that run at the same time.
import server/scenarios { check_concurrent }
import ../main { with_small_pages }

table Concurrent | arguments: Str {
  add_a          | "add s a"
  add_b          | "add s b"
  scan           | "scan s"
  create         | "add t a"
  scan_new       | "scan t"
}

test "two commands at once act as if one ran after the other" (
  first: Concurrent,
  second: Concurrent,
) with scenarios {
  set_time_limit(120s)
  with_small_pages(() => {
    check_concurrent(first.arguments, second.arguments, reads: ["scan s", "scan t"])
  })
}

test "commands that name, withdraw or read the same batch at once act as if in turn"
    with scenarios {
  set_time_limit(120s)
  (first, second) = each(
    ("add s b --name x", "add s b --name x"),
    ("add s b --name x", "add s a --name x"),
    ("add t b --name x", "add t b --name x"),
    ("add s b --name x", "withdraw s x"),
    ("add t b", "withdraw t 1"),
    ("withdraw s 1", "add s b"),
    ("withdraw s 1", "withdraw s 1"),
    ("withdraw s 1", "withdraw s 2"),
    ("withdraw s 1", "scan s"),
    ("scan s", "withdraw s 1"),
    ("batches s", "withdraw s 1"),
    ("scan s --batch 1", "withdraw s 1"),
    ("withdraw s 1", "scan s --batch 1"),
    ("scan s --batch 2", "add s a"),
    ("add s b --name x", "scan s --batch x"),
  )

  with_small_pages(() => {
    check_concurrent(first, second, reads: ["scan s", "batches s", "batches t"])
  })
}
