// Times deep families with no limit, and with one that they just fit, which should take about as
// long.
import repeatable { Call, Fault, GaveUp, Memory, Process, Program, run }
import ./harness { TooSlow, WrongAnswer, print_row, print_times, processor_time }

// What a generation does in one step. It can start the next generation, a `helper` that just
// returns, or a `deserter` that starts a helper and gives up.
type Act = start_next | start_helper | start_deserter | collect(Int) | give_up

// Every generation does `acts`, but the last, which does `last`. Then it returns.
data Family { acts: List<Act>, recovers: Bool, last: List<Act> = [] }

type Role = generation(Frozen<Family>, Int) | helper | deserter
data Member { role: Role, steps: Size = 0 }

const deserter_acts: List<Act> = [:start_helper, :give_up]

Member is Program {
  fn step(edit self, edit _process: Process) -> Call<Member> {
    act: Act? = match @role {
      :generation(family, 0) => family.last.get(@steps)
      :generation(family, _) => family.acts.get(@steps)
      :helper => none
      :deserter => deserter_acts[@steps]
    }

    @steps += 1
    match act else return :return_to_parent {
      :start_next => :start(Member { role: @role.next() })
      :start_helper => :start(Member { role: :helper })
      :start_deserter => :start(Member { role: :deserter })
      :collect(child) => :collect(child)
      :give_up => fail GaveUp { reason: "as planned" }
    }
  }

  fn recover(edit self, _fault: Fault) -> Bool {
    @role is :generation(family, _) and family.recovers
  }
}

fn Role.next(self) -> Role {
  :generation(family, left) = self else panic("only a generation starts another")
  :generation(family, left - 1)
}

data Timing { steps: Int, fault: Fault?, taken: Duration }

fn time(family: Family, generations: Int, limit: Int?) -> Timing {
  start = processor_time()
  first = Member { role: :generation(Frozen.of(family), generations) }
  outcome = run(first, Memory.new(0), step_limit: limit) catch stopped {
    return Timing { steps: stopped.steps, fault: stopped.fault, taken: processor_time() - start }
  }

  Timing { steps: outcome.steps, fault: none, taken: processor_time() - start }
}

// Returns the run with no limit.
fn compare(family: Family, generations: Int) -> Timing {
  free = time(family, generations, none)
  limited = time(family, generations, free.steps)
  workload = "{generations} generations of {family.acts}"
  print_times([free.taken, limited.taken], workload)
  if limited.steps != free.steps or limited.fault != free.fault { fail WrongAnswer { workload } }
  if limited.taken > free.taken * 4 { fail TooSlow { workload } }
  free
}

fn main() {
  print_row(["no limit", "limited"])
  surviving = Family {
    acts: [:start_deserter, :collect(1), :start_next, :collect(2)],
    recovers: true,
  }

  survived = compare(surviving, 200_000)
  if survived.steps != 1_600_001 or survived.fault is not none {
    fail WrongAnswer { workload: "{surviving}" }
  }

  failing = Family {
    acts: [:start_next, :start_helper, :collect(1)],
    recovers: false,
    last: [:give_up],
  }

  failed = compare(failing, 200_000)
  if failed.steps != 800_001 or failed.fault?.process.path().size != 200_001 {
    fail WrongAnswer { workload: "{failing}" }
  }

  // Every way for a generation to start the next and one other child, and collect some of them.
  orders: List<List<Int>> = [[], [1], [2], [1, 2], [2, 1]]
  for other in [Act.start_helper, :start_deserter] {
    for starts in [[Act.start_next, other], [other, :start_next]] {
      for order in orders {
        _ = compare(
          Family { acts: starts + order.map(child => Act.collect(child)), recovers: true },
          100_000,
        )
      }
    }
  }
}
