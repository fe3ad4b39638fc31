const rows = "name,status,accepted_name\nA,accepted\nA1,merged,A\nA2,merged,A\nW,withdrawn"

// Lists each name that stays declared as old>new.
fn staying(declared: Str, apart: [Text] = []) -> Text {
  taxa = decide(species.parse(rows), declared.words().map(name => "{name}"), Set.of(apart))
  taxa.values()
    .filter(stays_declared)
    .map(taxon => "{taxon.name}>{taxon.settled_name() else ""}")
    .join(" ")
}

test "the name that stays is the accepted one, or else the first declared" {
  expect staying("A1 X A A2 W") == "X>X A>A"
  expect staying("W A2 X A1") == "A2>A X>X"
}

test "a species that's apart keeps all of its names" {
  expect staying("A1 W A A2", apart: ["A"]) == "A1>A1 A>A A2>A2"
}
