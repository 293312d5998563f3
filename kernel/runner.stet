// Runs a task for a turn at a time, and holds its children's reports until it asks for them.
//
// This is all of a process that the schedule can affect: where its turns end, and when a report
// arrives. The task sees neither.
import ./program { Program }
import ./task { Report, Task }

// `reports` has the children that have ended but haven't been collected. `own_steps` counts the
// task's steps, and none of its children's.
internal type Runner<P: Program> {
  internal readonly task: Task<P>,
  internal readonly reports: Map<Size, Report>,
  internal readonly own_steps: Size = 0,
}
  claim every child, report in @reports { report.id.is_child(@task.id, child) }
  claim every method { identical(@task.id, old @task.id) }

  // Only its own steps and collects change a task. A report that arrives doesn't.
  claim every method except [run, advance] { identical(@task, old @task) }

internal fn Runner.new(take task: Task<P>) -> Runner<P> { Runner { task, reports: Map() } }

internal fn Runner.can_run(self) -> Bool {
  match @task.state {
    :running => true
    :collecting(child) => @reports.has(child)
    :ended(_) => false
  }
}

internal fn Runner.receive(edit self, take report: Report) {
  proved require report.id.is_child_of(@task.id)

  @reports[report.id.number()] = report
}

// Runs until the task has taken `steps` steps, ends or has to wait. The children that it starts are
// added to `started`.
internal fn Runner.run(edit self, steps: Size, edit started: List<Task<P>>) {
  claim started.size >= old started.size and every i, child in started {
    if i < old started.size {
      identical(child, (old started)[i])
    } else {
      child.id.is_child_of(@task.id)
    }
  }

  for _ in 0..steps {
    if not @can_run() { return }
    if @advance() is some(child) { started.push(child) }
  }
}

// Takes the next step, after collecting the child that the task was waiting for. Returns the child
// that it started, if any.
internal fn Runner.advance(edit self) -> Task<P>? {
  claim if result is some(child) { child.id.is_child_of(@task.id) }

  if @task.state is :collecting(child) and @reports.swap_remove(child) is some(report) {
    @task.collect(report)
  }

  if @task.state is not :running { return none }
  @own_steps += 1
  @task.step()
}

internal fn Runner.into_report(take self) -> Report { (take @task).into_report() }
