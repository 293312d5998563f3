// Every kind of fault in a child, from where it happens to what its parent does about it.
import /kernel/script { Op, Script }
import /repeatable { BadAddress, Call, GaveUp, Memory, Problem, Process, Program, Schedule, run }
import ./helpers { each_schedule, rate_total, stop_of }

test "a parent is asked about a child's bad address, and goes on without its writes" {
  ops: List<Op> = [:survive, :start([:store(0, 7), :store(16, 1)]), :collect(1), :store(1, 9)]
  outcome = run(Script.new(ops), Memory.new(16), each_schedule())
  expect outcome.output == "in process 1.1, an access of 1 byte at 16 is outside the memory\n"
  expect outcome.memory.load_bytes(0, 2) == [0, 9]
}

// Ways for the process with this number to fault, each with its message.
fn each_fault(id: Str) -> (List<Op>, Text) {
  each(
    ([:store(-1, 1)], "in process {id}, an access of 1 byte at -1 is outside the memory"),
    ([:print(16)], "in process {id}, an access of 1 byte at 16 is outside the memory"),
    ([:give_up], "process {id} gave up: as scripted"),
    ([:collect(0)], "process {id} has no child 0 to collect"),
    ([:start([])], "process {id} returned without collecting its child 1"),
    (
      [:start([:store(5, 1)]), :store(5, 2), :collect(1)],
      "conflict at byte 5: process {id} wrote 2 and process {id}.1 wrote 1",
    ),
  )
}

// A child that stores 7 at 0, and then ends with a fault of its own or of its child's.
fn each_faulty_child() -> (List<Op>, Text) {
  is_its_own = each(true, false)
  (faulty, message) = each_fault(if is_its_own { "1.1" } else { "1.1.1" })
  ([Op.store(0, 7)] + if is_its_own { faulty } else { [:start(faulty), :collect(1)] }, message)
}

test "a parent that recovers is given every kind of fault, and none of the child's writes" {
  (child, message) = each_faulty_child()
  ops: List<Op> = [:survive, :start(child), :collect(1), :store(1, 9)]
  outcome = run(Script.new(ops), Memory.new(16), each_schedule())
  expect outcome.output == "{message}\n"
  expect outcome.memory.load_bytes(0, 16) == [0, 9] + List.filled(14, u8(0))
}

test "a parent that doesn't recover ends with every kind of fault, and none of the child's writes" {
  (child, message) = each_faulty_child()
  ops: List<Op> = [:start(child), :collect(1), :store(1, 9)]
  stopped = stop_of(() => run(Script.new(ops), Memory.new(16), each_schedule()))
  expect "{stopped}" == message and stopped.memory == Memory.new(16)
}

type Failure = bad_address(BadAddress) | gave_up(Text)

// Process 1 starts a child and collects it. The child stores 7 at 0, and fails in the same step.
type Failing = starting(Failure) | collecting | returning | child(Failure)

Failing is Program {
  fn step(edit self, edit process: Process) -> Call<Failing> {
    match replace(edit self, :returning) {
      :starting(failure) => {
        self = :collecting
        :start(:child(failure))
      }
      :collecting => :collect(1)
      :returning => :return_to_parent
      :child(failure) => {
        process.store_byte(0, 7)
        match failure {
          :bad_address(access) => fail access
          :gave_up(reason) => fail GaveUp { reason }
        }
      }
    }
  }
}

fn problem_from(failure: Failure, schedule: Schedule) -> Problem {
  stopped = stop_of(() => run(Failing.starting(failure), Memory.new(8192), schedule))
  expect "{stopped.fault.process}" == "1.1" and stopped.memory == Memory.new(8192)
  stopped.fault.problem
}

test "a child that gives up with an empty reason has faulted, and isn't merged" {
  expect problem_from(:gave_up(""), each_schedule()) == :gave_up("")
}

test "whatever a step fails with is its fault, and none of its writes are merged" (
  reason: Text,
  access: BadAddress,
  schedule: Schedule,
) {
  expect problem_from(:gave_up(reason), schedule) == :gave_up(reason)
  expect problem_from(:bad_address(access), schedule) == :bad_address(access)
}

// Does a little of everything in its first step, and then stores past the end of 8 bytes.
type Overreaching {}

Overreaching is Program {
  fn step(edit self, edit process: Process) -> Call<Overreaching> {
    process.store_int(0, 7)
    process.print("before")
    process.add_to_total("rate", 2.5)
    process.store_int(1, -1)
    :return_to_parent
  }
}

test "process 1's fault keeps what it stored, printed and added earlier in the same step" {
  stopped = stop_of(() => run(Overreaching {}, Memory.new(8), each_schedule(), rate_total()))
  expect "{stopped}" == "in process 1, an access of 8 bytes at 1 is outside the memory"
  expect stopped.steps == 1 and stopped.memory.load_int(0) == 7 and stopped.output == "before\n"
  rate = stopped.totals.read("rate")
  expect rate.count == 1 and rate.sum == 2.5
}
