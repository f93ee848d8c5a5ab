import ../testing/nights { outcomes_in }

fn short_buses(sample: Sample) -> List<Text> {
  outcomes_in(sample.depot()).filter(it => not it.is_ready()).map(it => it.bus.name)
}

test "each sample has as many buses as its label says" {
  expect Sample.all.map(sample => sample.depot().fleet.buses.size) == [18, 5, 48, 0]
}

test "Riverside and the city have something to mend, and the village hasn't" {
  expect short_buses(:riverside) == ["903", "431", "432"]
  expect short_buses(:city).sorted() == ["516", "532", "548"]
  expect short_buses(:village) == []
}
