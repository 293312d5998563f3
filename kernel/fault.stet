// The ways in which a process can fail.
import ./declarations { BadTotal }
import ./memory { BadAddress }
import ./pid { Pid }

// What went wrong, and in which process. For a conflict, that's the child whose merge was refused.
// A run that's `out_of_steps` gives its limit, and the process whose step was refused.
pub data Fault { process: Pid, problem: Problem }

pub type Problem =
  | conflict(List<Clash>)
  | bad_address(BadAddress)
  | bad_total(BadTotal)
  | gave_up(Text)
  | no_such_child(Int)
  | uncollected_child(Size)
  | out_of_steps(StepLimit)

pub type StepLimit = Int where it >= 1

// The refused child changed the byte at `address` to `value`, and `rival` changed it to
// `rival_value`. The rival is a sibling, or the parent. A conflict has one Clash for each rival, at
// the lowest address where the two compete, with the parent first and then the siblings in order.
pub data Clash { rival: Pid, address: Size, value: u8, rival_value: u8 }

// A program fails with this to end its process, for a reason of its own.
pub data GaveUp { reason: Text }

pub Fault is Shown {
  fn text(self) -> Text {
    match @problem {
      :conflict(clashes) => clashes.map(clash => describe(@process, clash)).join("; ")
      :bad_address(access) => "in process {@process}, {access}"
      :bad_total(refusal) => "in process {@process}, {refusal}"
      :gave_up(reason) => "process {@process} gave up: {reason}"
      :no_such_child(child) => "process {@process} has no child {child} to collect"
      :uncollected_child(child) =>
        "process {@process} returned without collecting its child {child}"
      :out_of_steps(limit) =>
        "process {@process} was refused a step, as the run had reached its limit of {limit}"
    }
  }
}

fn describe(child: Pid, clash: Clash) -> Text {
  Clash { rival, address, value, rival_value } = clash
  "conflict at byte {address}: process {rival} wrote {rival_value} and process {child} wrote {value}"
}
