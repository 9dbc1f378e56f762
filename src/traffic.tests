import ./samples { firm_soil, permanent, vehicle, wall_on }
import ./wall { Load }

fn named(name: Str) -> Load { vehicle(name, 0.0, 1.0) }

test "choices with most vehicles come first, and then those whose vehicles do in the file" {
  described = wall_on(firm_soil(), [], [named("d"), named("c"), named("b"), named("a")])
  expect choices(described).map(chosen => chosen.join("")).join(" ")
    == "dcba dcb dca dba cba dc db da cb ca ba d c b a"
}

test "traffic loads are one vehicle only if their names are exactly the same" {
  weight = Load { ..permanent(0.0, 1.0), name: "b" }
  described = wall_on(firm_soil(), [], [weight] + ["a", "b", "a", "A", "a "].map(named))
  expect described.vehicles() == ["a", "b", "A", "a "]
  expect described.under(["a"]).loads == [weight, named("a"), named("a")]
}
