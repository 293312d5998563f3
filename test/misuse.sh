#!/bin/sh
# The proofs take a step to depend only on its own state and its process. It's the compiler that
# sees to that, so this checks that it refuses each way around it.
set -e
mkdir -p tmp
trap 'rm -f tmp/misuse.stet' EXIT

# Checks a program that has the first argument in its step, and the second as its `recover`.
check() {
  cat >tmp/misuse.stet <<END
import repeatable { Call, Fault, Memory, Process, Program, run }

type Mine {}

Mine is Program {
  fn step(edit self, edit process: Process) -> Call<Mine> {
    $1
    :return_to_parent
  }

  fn recover(edit self, _fault: Fault) -> Bool { $2 }
}

fn main() { Console.print(run(Mine {}, Memory.new(8)).output) }
END
  stet check tmp/misuse.stet 2>&1
}

refused() {
  if report=$(check "$2" "$3") || ! echo "$report" | grep -q "error: $1:"; then
    echo "expected $1 for '$2' and '$3', but got: $report"
    exit 1
  fi
}

check 'process.print("fair")' true
refused effect-not-allowed 'process.print("{Clock.now()}")' true
refused effect-not-allowed 'Console.print("{process.id}")' true
refused effect-not-allowed 'process.print("fair")' 'Random.below(2) == 0'
refused unmet-trait 'var saved = copy process; process = saved' true
refused not-public 'process = Process.new(process.id)' true
refused private-field '_ = process.space.fork()' true
refused private-field 'process.ledger = process.ledger.fork()' true
refused private-field 'process.output = ""' true
