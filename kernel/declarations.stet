// The names and edges of a run's totals.
import ./exact { without_minus_zero }
import ./tally { Sample, Tagged }

// A total's number is its position in `edges`.
pub type Declarations { internal readonly edges: Map<Text, List<F64>> }
  claim every _, edges in @edges { are_good(edges) }

spec fn are_good(edges: [F64]) -> Bool {
  every i, edge in edges {
    edge.is_finite() and every earlier in edges[..i] { earlier < edge }
  }
}

// A total that couldn't be declared.
pub type BadDeclaration = repeated_name(Text) | bad_edges(Text)

pub BadDeclaration is Shown {
  fn text(self) -> Text {
    match self {
      :repeated_name(name) => "the total \"{name}\" is declared twice"
      :bad_edges(name) => "the edges of the total \"{name}\" aren't finite and strictly rising"
    }
  }
}

// An add or a read that was refused, with the total's name. No total was changed.
pub type BadTotal = undeclared(Text) | not_finite(Text)

pub BadTotal is Shown {
  fn text(self) -> Text {
    match self {
      :undeclared(name) => "the total \"{name}\" wasn't declared"
      :not_finite(name) => "the total \"{name}\" can't take a NaN or an infinity"
    }
  }
}

pub fn Declarations.new() -> Declarations { Declarations { edges: Map() } }

// Declares a total. Its edges divide it into bands, and have to be finite and strictly rising.
pub fn Declarations.add(edit self, name: Str, edges: [F64] = []) fails BadDeclaration {
  claim fails == ((old @edges).has(name) or not are_good(edges))
  claim if fails {
    identical(self, old self)
  } else {
    @edges.has(name) and identical(@edges[name], edges)
  }

  if @edges.has(name) { fail :repeated_name(name) }
  for i, edge in edges {
    if not edge.is_finite() or (i > 0 and edge <= edges[i - 1]) { fail :bad_edges(name) }
  }

  @edges[name] = edges
}

// Whether these are the named total's number, and the value with its tag and band. Just the edges
// before that band are at or below the value.
internal spec fn Declarations.is_sample(
  self,
  name: Str,
  value: F64,
  tag: Int,
  number: Size,
  sample: Sample,
) -> Bool {
  @edges.position(name) == number
    and sample.is_proper()
    and sample.tagged.value == value
    and sample.tagged.tag == tag
    and sample.band <= @edges[name].size
    and every i, edge in @edges[name] { (i < sample.band) == (edge <= value) }
}

// Checks a value that's to be added, and returns it with its total's number.
internal fn Declarations.sample(self, name: Str, value: F64, tag: Int) -> (Size, Sample)
    fails BadTotal {
  claim fails == not (@edges.has(name) and value.is_finite())
  claim if succeeds { @is_sample(name, value, tag, result.0, result.1) }

  number = @edges.position(name) else fail :undeclared(name)
  if not value.is_finite() { fail :not_finite(name) }

  band = @edges.value_at(number).partition_point(edge => edge <= value)
  (number, Sample { tagged: Tagged { value: without_minus_zero(value), tag }, band })
}
