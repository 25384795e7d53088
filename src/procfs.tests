const after_name = "S 1974 1974 1421 0 -1 4194304 104 0 0 0 31 7 0 0 20 0 3 0 4470 3133440 379 18446744073709551615\n"

test "a process can't disguise itself by its name" {
  name = each("cat", "a b", ") Z 1 (", "two\nlines", "")
  expect parse_stat("1985 ({name}) {after_name}") == Stat {
    id: Identity { number: 1985, started: 4470 },
    parent: 1974,
    state: :sleeping,
    is_exiting: false,
    user_ticks: 31,
    kernel_ticks: 7,
    threads: 3,
  }
}

test "a stat file that's cut short is unreadable" {
  expect parse_stat(each("", "1985 (cat", "1985 (cat) S 1974")) fails Unreadable { .. }
}

test "a process lives on after its first thread has ended" {
  stat = Stat { ..parse_stat("1985 (cat) {after_name}"), state: :dead }
  expect not stat.has_ended()
  expect Stat { ..stat, threads: 1 }.has_ended()
}

test "a number is found by its label" {
  expect labeled_number("Name:\tVmRSS: 5\nVmRSS:\t    1696 kB\n", "VmRSS:") == 1696
  expect labeled_number("Name:\tkthreadd\n", "VmRSS:") fails Unreadable { .. }
  expect labeled_number("VmRSS:\t-1 kB\n", "VmRSS:") fails Unreadable { .. }
}

test "a process that's exiting has ended, before it's a zombie" {
  exiting = after_name.replace("4194304", "4194308").replace(" 20 0 3 ", " 20 0 1 ")
  expect parse_stat("1985 (cat) {exiting}").has_ended()
}

test state_of {
  "R" => :running
  "S" => :sleeping
  "I" => :sleeping
  "P" => :sleeping
  "D" => :stuck
  "T" => :stopped
  "t" => :stopped
  "Z" => :dead
  "X" => :dead
  "?" => none
}
