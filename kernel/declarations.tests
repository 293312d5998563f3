test "a name can be declared only once" {
  var declared = Declarations.new()
  declared.add("rate", [1.0])
  declared.add("Rate")
  expect declared.add("rate") fails :repeated_name("rate")
  expect declared.edges["rate"] == [1.0]
}

test "edges have to be finite and strictly rising" {
  edges: List<F64> = each(
    [2.0, 2.0],
    [1.0, 3.0, 2.0],
    [-0.0, 0.0],
    [F64.infinity()],
    [-F64.infinity(), 0.0],
    [F64.nan()],
    [0.0, F64.nan(), 1.0],
  )
  var declared = Declarations.new()
  expect declared.add("rate", edges) fails :bad_edges("rate")
  expect declared.edges.is_empty()
}

test "a refusal's message names the total" {
  expect "{BadDeclaration.repeated_name("rate")}" == `the total "rate" is declared twice`
  expect "{BadDeclaration.bad_edges("rate")}"
    == `the edges of the total "rate" aren't finite and strictly rising`
}

fn rate_and_growth() -> Declarations {
  var declared = Declarations.new()
  declared.add("rate")
  declared.add("growth", [0.0, 2.0, 3.0])
  declared
}

fn band_of(value: F64) -> Size { rate_and_growth().sample("growth", value, 0).1.band }

test band_of {
  -5e-324            => 0
  -0.0               => 1
  0.0                => 1
  1.9999999999999998 => 1
  2.0                => 2
  3.0                => 3
  1e308              => 3
}

test "minus zero is taken as zero" {
  (number, sample) = rate_and_growth().sample("growth", -0.0, 6)
  expect number == 1 and sample.tagged.value.bits() == 0 and sample.tagged.tag == 6
}

test "a value has to be finite, and its total declared" {
  value = each(F64.nan(), F64.infinity(), -F64.infinity())
  expect rate_and_growth().sample("rate", value, 0) fails :not_finite("rate")
  expect rate_and_growth().sample("rates", each(1.0, value), 0) fails :undeclared("rates")
}
