// A parent that keeps a fixed number of children going. tests/turnover.tests runs small ones, and
// footprint.stet large ones.
import repeatable { Call, Memory, Outcome, Process, Program, run }

// The parent starts `width` children, and then another each time it collects the oldest, up to
// `count`. Each stores its number in its own slot. Child 5,000 also stores 7 in the slot of the
// `victim`, if there is one.
pub data Turnover { width: Int, count: Int, victim: Int? = none }

pub fn slot(child: Int) -> Int { 8 * (child - 1) }

pub fn Turnover.run(self) -> Outcome {
  run(Member.parent(Parent { turnover: self }), Memory.new(8 * @count))
}

type Member = parent(Parent) | child(Int?)
data Parent { turnover: Turnover, started: Int = 0, collected: Int = 0 }

Member is Program {
  fn step(edit self, edit process: Process) -> Call<Member> {
    match edit self {
      :parent(parent) => parent.next_call()
      :child(victim) => {
        number = process.id.number()
        process.store_int(slot(number), number)
        if number == 5000 and victim is some(other) { process.store_int(slot(other), 7) }
        :return_to_parent
      }
    }
  }
}

fn Parent.next_call(edit self) -> Call<Member> {
  Turnover { width, count, victim } = @turnover
  if @collected == count { return :return_to_parent }
  if @started < min(@collected + width, count) {
    @started += 1
    return :start(:child(victim))
  }

  @collected += 1
  :collect(@collected)
}
