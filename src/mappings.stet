// The further reading that says what a service has mapped into its memory.
import ./living { read_each }
import ./procfs { Stat }
import ./recording { Snapshot }

// Linux lists these kinds of memory as deleted files, but they never had a real one.
const fileless_names: List<Text> = ["/memfd:", "/dev/zero ", "/SYSV", "/anon_hugepage ", "/[aio] "]

// An upgrade leaves a running program with code whose file is gone.
fn is_deleted_code(mapping: Str) -> Bool {
  mapping.ends_with(" (deleted)")
    and mapping.words().get(1) is some(permissions)
    and permissions.has('x')
    and mapping.find('/') is some(start)
    and not fileless_names.any(name => mapping[start..].starts_with(name))
}

pub fn count(processes: [Stat]) -> Snapshot {
  counts = read_each(processes, folder => {
    maps = procfs.read("{folder}/maps")
    (maps.lines().size, maps.lines().count(line => is_deleted_code(line)))
  })

  [(:mappings, counts.sum(count => count.0)), (:deleted_code, counts.sum(count => count.1))]
}
