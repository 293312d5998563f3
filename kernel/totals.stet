// A run's totals as one process sees them, and the share of them that's that process's own work.
import ./declarations { BadTotal, Declarations }
import ./tallies { Tallies }
import ./tally { Reading, Sample }

// Copying one takes constant time.
pub type Totals {
  internal readonly declared: Frozen<Declarations>,
  internal readonly tallies: Tallies,
}

pub fn Totals.read(self, name: Str) -> Reading fails BadTotal {
  claim if @declared.edges.position(name) is some(number) {
    succeeds and identical(result, @tallies.get(number).value.read(@declared.edges[name].size + 1))
  } else {
    fails
  }

  @find(name) else fail :undeclared(name)
}

fn Totals.find(self, name: Str) -> Reading? {
  number = try @declared.edges.position(name)
  @tallies.get(number).value.read(@declared.edges.value_at(number).size + 1)
}

// Two are equal if they have the same names and edges, in any order, and every reading is the same.
pub Totals is Equal {
  fn equals(self, other: Totals) -> Bool {
    claim result
      == (@declared.edges == other.declared.edges
        and every name, _ in @declared.edges { @read(name) == other.read(name) })

    @declared.edges == other.declared.edges
      and @declared.edges.all((name, _) => @find(name) == other.find(name))
  }
}

// `own` has the values that the process added or merged, and `totals` also those that it inherited.
// Each value goes into both, so that a start has nothing to work out.
internal type Ledger {
  internal readonly totals: Totals,
  internal readonly own: Tallies,
  internal readonly inherited: ProofOnly<Tallies>,
}
  claim @totals.tallies.joins(@inherited, @own)
  claim every method {
    identical(@inherited, old @inherited) and identical(@totals.declared, old @totals.declared)
  }

// Whether this is a child's ledger, as it begins.
internal spec fn Ledger.is_fork_of(self, parent: Ledger) -> Bool {
  identical(@totals, parent.totals)
    and identical(@inherited, parent.totals.tallies)
    and @own.is_empty()
}

// Whether it has each value that it had, and this one more in the named total.
internal spec fn Ledger.has_added(self, earlier: Ledger, name: Str, value: F64, tag: Int) -> Bool {
  @totals.declared.edges.position(name) is some(number) and any sample: Sample {
    @totals.declared.is_sample(name, value, tag, number, sample)
      and @totals.tallies.has_one_more(earlier.totals.tallies, number, sample)
      and @own.has_one_more(earlier.own, number, sample)
  }
}

// Whether it has each value that it had, and each of a child's, just once, and no others.
internal spec fn Ledger.has_merged(self, earlier: Ledger, added: Tallies) -> Bool {
  @totals.tallies.joins(earlier.totals.tallies, added) and @own.joins(earlier.own, added)
}

internal fn Ledger.new(take declared: Declarations) -> Ledger {
  claim identical(result.totals.declared.value, declared) and result.totals.tallies.is_empty()

  Ledger {
    totals: Totals { declared: Frozen.of(declared), tallies: Tallies.new() },
    own: Tallies.new(),
    inherited: proof_only(Tallies.new()),
  }
}

internal fn Ledger.add(edit self, name: Str, value: F64, tag: Int) fails BadTotal {
  claim fails == not (@totals.declared.edges.has(name) and value.is_finite())
  claim if fails { identical(self, old self) } else { @has_added(old self, name, value, tag) }

  (number, sample) = @totals.declared.sample(name, value, tag)
  @totals.tallies.add(number, sample)
  @own.add(number, sample)
}

// Returns a new child's ledger.
internal fn Ledger.fork(self) -> Ledger {
  claim result.is_fork_of(self)

  Ledger { totals: @totals, own: Tallies.new(), inherited: proof_only(@totals.tallies) }
}

// Brings in a child's `own`.
internal fn Ledger.merge(edit self, added: Tallies) {
  claim @has_merged(old self, added)

  @totals.tallies.merge(added)
  @own.merge(added)
}
