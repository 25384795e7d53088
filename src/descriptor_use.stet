// Counts a service's descriptors, and says how near it is to running out of them.
import ./living { read_by_process }
import ./procfs { Identity, Stat }

// `percent_used` is for the process that's nearest to its own limit.
pub data DescriptorUse { open: Map<Identity, Int>, percent_used: Int }

// The limit is on the numbers of new descriptors, so those at or above it take up no room.
data DescriptorTable { open: Int, below_limit: Int, limit: Size }

// Hardly any program could do its work with a lower limit than this.
const least_working_limit = 16

// A sandboxed process lowers its limit on purpose, below what it holds.
fn DescriptorTable.is_sandboxed(self, main_limit: Int) -> Bool {
  @open > @limit and @limit < max(main_limit, least_working_limit)
}

fn DescriptorTable.percent_used(self, main_limit: Int) -> Int {
  if @limit == 0 or @is_sandboxed(main_limit) { 0 } else { 100 * @below_limit / @limit }
}

pub fn read(processes: [Stat]) -> DescriptorUse {
  tables = read_by_process(processes, folder => {
    numbers = procfs.list_numbers("{folder}/fd")
    limit = procfs.labeled_number(procfs.read("{folder}/limits"), "Max open files")
    below_limit = numbers.count(number => number < limit)
    DescriptorTable { open: numbers.size, below_limit, limit }
  })

  main_limit = tables[processes[0].id].limit
  DescriptorUse {
    open: Map.of_pairs(tables.map((id, table) => (id, table.open))),
    percent_used: tables.map((_, table) => table.percent_used(main_limit)).max() else 0,
  }
}
