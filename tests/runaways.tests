// Processes that start and collect helpers for ever. A limit has to stop them in little memory, and
// bench/footprint.stet has the large ones.
import random
import tasks
import /repeatable { Call, Fault, GaveUp, Memory, Process, Program, Schedule, run }
import ./helpers { stop_of }

// Starts these children and collects them in order, so many times over, and then ends.
data Job {
  children: List<Job> = [],
  times: Int? = 1,
  gives_up: Bool = false,
  recovers: Bool = false,
  calls: Int = 0,
}

Job is Program {
  fn step(edit self, edit _process: Process) -> Call<Job> {
    count = @children.size
    if @times is some(times) and @calls == 2 * count * times {
      if @gives_up { fail GaveUp { reason: "bad data" } }
      return :return_to_parent
    }

    (done, at) = (@calls / (2 * count), @calls % (2 * count))
    @calls += 1
    if at < count { :start(@children[at]) } else { :collect(done * count + at - count + 1) }
  }

  fn recover(edit self, _fault: Fault) -> Bool { @recovers }
}

const converging = Job { children: [Job {}], times: 10 }
const runaway = Job { children: [Job {}], times: none }

// These stand in for the usual twelve. Under some of those, a runaway keeps the processes before it
// from getting a turn, and then its memory does grow with the limit, as README.md warns.
fn each_fair_schedule() -> Schedule {
  each(Schedule {}, Schedule { cores: 1, order: :oldest_first })
}

// Returns the process that's refused. The test fails if the run needs over 1 MiB.
fn refused_in(first: Job, schedule: Schedule, limit: Int) -> Text {
  stopped = tasks.isolated(limits: tasks.Limits { memory: 1 << 20 }, () => {
    stop_of(() => run(first, Memory.new(0), schedule, step_limit: limit))
  })

  expect stopped.fault.problem == :out_of_steps(limit)
  "{stopped.fault.process}"
}

test "a scenario that never converges takes little memory, once those before it have ended" {
  set_time_limit(120s)
  (limit, id) = each((400_000, "1.37.132916"), (300_000, "1.37"))
  first = Job { children: List.filled_by(100, i => if i == 36 { runaway } else { converging }) }
  expect refused_in(first, each_fair_schedule(), limit) == id
}

// Puts this job among a few others. An earlier one may give up, and then
// the job is left behind unless the parent recovers. Returns the parent and the job's number.
fn among_siblings(edit rng: random.Rng, job: Job) -> (Job, Int) {
  var children = List.filled_by(rng.below(4), _ => Job { ..converging, gives_up: rng.chance(0.3) })
  number = children.size + 1
  children.push(job)
  children.grow_by(rng.below(3), converging)
  (Job { children, recovers: rng.chance(0.5) }, number)
}

test "a runaway of any shape takes little memory, anywhere in a family, even if it's left behind" {
  set_time_limit(120s)
  seed = each(0..24)
  var rng = random.new(seed)
  helper = Job { children: List.filled(rng.below(3), Job {}), gives_up: rng.chance(0.3) }
  var job = Job { children: List.filled(1 + rng.below(3), helper), times: none, recovers: true }
  var path = ""
  for _ in 0..seed % 6 {
    (parent, number) = among_siblings(edit rng, job)
    job = parent
    path = ".{number}{path}"
  }

  schedules = [
    Schedule {},
    Schedule { cores: 1, order: :oldest_first },
    Schedule { cores: 2, quantum: 3, order: :shuffled(seed) },
  ]
  ids = schedules.map(schedule => refused_in(job, schedule, 100_000))
  expect ids.all(id => id == ids[0]) and "{ids[0]}.".starts_with("1{path}.")
}
