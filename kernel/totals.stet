// A run's totals as one process sees them, and the share of them that's that process's own work.
import ./declarations { BadTotal, Declarations }
import ./tallies { Tallies }
import ./tally { Reading }

// Copying one takes constant time.
pub type Totals { declared: Frozen<Declarations>, tallies: Tallies }

pub fn Totals.read(self, name: Str) -> Reading fails BadTotal {
  @reading_at(@declared.number_of(name))
}

fn Totals.reading_at(self, number: Size) -> Reading {
  @tallies.get(number).value.read(@declared.edges.value_at(number).size + 1)
}

// Two are equal if they have the same names and edges, in any order, and every reading is the same.
pub Totals is Equal {
  fn equals(self, other: Totals) -> Bool {
    if @declared.edges != other.declared.edges { return false }

    for number in 0..@declared.edges.size {
      theirs = other.declared.edges.position(@declared.edges.key_at(number)) else return false
      if @reading_at(number) != other.reading_at(theirs) { return false }
    }

    true
  }
}

// `own` has the values that the process added or merged, and `totals` also those that it inherited.
// Each value goes into both, so that a start has nothing to work out.
internal type Ledger { internal readonly totals: Totals, internal readonly own: Tallies }

internal fn Ledger.new(take declared: Declarations) -> Ledger {
  Ledger {
    totals: Totals { declared: Frozen.of(declared), tallies: Tallies.new() },
    own: Tallies.new(),
  }
}

internal fn Ledger.add(edit self, name: Str, value: F64, tag: Int) fails BadTotal {
  (number, sample) = @totals.declared.sample(name, value, tag)
  @totals.tallies.add(number, sample)
  @own.add(number, sample)
}

// Returns a new child's ledger.
internal fn Ledger.fork(self) -> Ledger { Ledger { totals: @totals, own: Tallies.new() } }

// Brings in a child's `own`.
internal fn Ledger.merge(edit self, added: Tallies) {
  @totals.tallies.merge(added)
  @own.merge(added)
}
