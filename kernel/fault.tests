fn message(problem: Problem) -> Text { "{Fault { process: Pid.first().child(2), problem }}" }

test "a conflict's message names the child and each rival" {
  sibling = Clash { rival: Pid.first().child(1), address: 8, value: 5, rival_value: 4 }
  parent = Clash { rival: Pid.first(), address: 9, value: 6, rival_value: 7 }
  expect message(:conflict([parent, sibling])).split_text("; ") == [
    "conflict at byte 9: process 1 wrote 7 and process 1.2 wrote 6",
    "conflict at byte 8: process 1.1 wrote 4 and process 1.2 wrote 5",
  ]
}

test message {
  :bad_address(BadAddress { address: -1, size: 8 }) => "in process 1.2, an access of 8 bytes at -1 is outside the memory"
  :bad_total(:undeclared("rates"))                  => `in process 1.2, the total "rates" wasn't declared`
  :bad_total(:not_finite("rate"))                   => `in process 1.2, the total "rate" can't take a NaN or an infinity`
  :gave_up("no data")                               => "process 1.2 gave up: no data"
  :no_such_child(3)                                 => "process 1.2 has no child 3 to collect"
  :uncollected_child(1)                             => "process 1.2 returned without collecting its child 1"
  :out_of_steps(9)                                  => "process 1.2 was refused a step, as the run had reached its limit of 9"
}
