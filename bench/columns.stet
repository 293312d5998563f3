// Times working down the columns of tables, which should take as long however wide they are.
import repeatable { Call, Memory, Process, Program, run }
import ./harness { TooSlow, WrongAnswer, print_row, print_times, processor_time }

// `stride` is the distance between rows, in bytes.
data Table { rows: Int, stride: Int }

// The parent starts a child for each column, and collects them in order. In each step, a column's
// process adds 1 to all its floats.
type Work = parent(Parent) | column(Column)
data Parent { table: Table, columns: Int, passes: Int, calls: Int = 0 }
data Column { table: Table, index: Int, passes_left: Int }

Work is Program {
  fn step(edit self, edit process: Process) -> Call<Work> {
    match edit self {
      :parent(parent) => parent.next_call()
      :column(column) => column.step(edit process)
    }
  }
}

fn Parent.next_call(edit self) -> Call<Work> {
  @calls += 1
  if @calls > 2 * @columns { return :return_to_parent }
  if @calls > @columns { return :collect(@calls - @columns) }
  :start(:column(Column { table: @table, index: @calls - 1, passes_left: @passes }))
}

fn Column.step(edit self, edit process: Process) -> Call<Work> {
  for row in 0..@table.rows {
    address = row * @table.stride + 8 * @index
    process.store_float(address, process.load_float(address) + 1.0)
  }

  @passes_left -= 1
  if @passes_left == 0 { :return_to_parent } else { :keep_running }
}

fn time(table: Table, columns: Int, passes: Int) -> Duration {
  start = processor_time()
  outcome =
    run(Work.parent(Parent { table, columns, passes }), Memory.new(table.rows * table.stride))
  taken = processor_time() - start
  for row in 0..table.rows {
    if outcome.memory.load_floats(row * table.stride, columns).any(x => x != F64(passes)) {
      fail WrongAnswer { workload: "{table}" }
    }
  }

  taken
}

// Fails if any of these distances between rows takes over 4 times as long as the first.
fn compare(rows: Int, strides: [Int], columns: Int, passes: Int) {
  usual = time(Table { rows, stride: strides[0] }, columns, passes)
  var slowest = usual
  for stride in strides[1..] {
    table = Table { rows, stride }
    taken = time(table, columns, passes)
    if taken > usual * 4 { fail TooSlow { workload: "{table}" } }
    slowest = max(slowest, taken)
  }

  print_times([usual, slowest], "{columns} of the columns of {rows} rows, {passes} times")
}

fn main() {
  print_row(["usual", "slowest"])
  compare(
    1000,
    [2400, 10_000, 2375, 4750, 9500].map(floats => 8 * floats),
    columns: 64,
    passes: 1000,
  )
  compare(30_000, [226, 227].map(pages => 4096 * pages), columns: 1, passes: 100)
  compare(1000, [19_200, 1 << 12, 1 << 18, 1 << 24, 1 << 36], columns: 8, passes: 2000)
}
