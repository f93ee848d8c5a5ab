import ../testing/builders { bus }

test "each cost outweighs all that the largest fleet could have of those after it" {
  costs = [unmet_choice_cost, no_bay_cost, energy_cost, short_bus_cost, nuisance_cost]
  most_for_a_bus = [1, 1, bus("a", 22, 5, 1000).need(), 1, 1]
  var rest = 0
  for i, cost in reverse costs {
    expect cost > rest
    rest += 60 * most_for_a_bus[i] * cost
  }
}
