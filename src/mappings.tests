import system { FakeDisk }
import unix { FakeProcess }
import ./fake_proc { MadeUp, write_proc }
import ./service

with Fs, Disk, FileInfo, FileControl = FakeDisk.new(), Process = FakeProcess.new()

test "only code from a file that's gone counts as deleted" {
  write_proc([MadeUp { number: 70 }])
  maps = """
    1000-2000 r-xp 00000000 fe:00 11   /usr/bin/relay (deleted)
    2000-3000 rw-p 00000000 fe:00 11   /usr/bin/relay (deleted)
    3000-4000 r-xp 00000000 fe:00 12   /usr/lib/libc.so.6
    4000-5000 r-xs 00000000 00:01 13   /memfd:jit (deleted)
    """
  Fs.write_file("/proc/70/maps", maps)
  expect count(service.find(70).processes()) == [(:mappings, 4), (:deleted_code, 1)]
}

test "shared memory that holds code isn't deleted code" {
  expect not is_deleted_code("1000-2000 rwxs 00000000 00:01 1042   /dev/zero (deleted)")
}

// The names that Linux gives to memory that never had a file.
const fileless: List<Text> = [
  "/dev/zero", "/SYSV00000000", "/anon_hugepage", "/memfd:jit", "/[aio]",
]

test "a deleted mapping is deleted code just if it can run, and came from a real file" {
  name = each(
    fileless + ["/usr/bin/relay", "/opt/my relay/lib.so", "/srv/dev/zero", "/srv/old /memfd:x"]
  )
  permissions = each("r-xp", "r-xs", "rwxp", "rwxs", "r--p", "rw-s")
  expect is_deleted_code("1000-2000 {permissions} 00000000 00:01 11   {name} (deleted)")
    == (permissions.has('x') and not fileless.has(name))
}
