// What happens at a post depends only on its charger and on which buses use it. The search for a
// matching tries the same groups of buses again and again, so each is charged once and remembered.
import ./charging { Policy }
import ./fleet { Bus }
import ./pieces { Charger }
import ./priorities { cost_of_missing, nuisance_cost }
import ./shortfalls { shortfalls }

// Charging a group takes about as long as trying this many seats, and this many more for each bus.
const work_per_group = 40
const work_per_member = 8

type Group {
  charger: Charger,
  members: List<Int>,
  cost: Int,
  neighbors: List<Int?>,  // For each bus, the group that differs by just that bus, once it's known.
}

// A group is known by its position in `known`, and a bus by its position in `buses`.
pub type Groups {
  pub readonly buses: List<Bus>,
  policy: Policy,
  known: List<Group> = [],
  positions: Map<(Charger, List<Int>), Int> = Map(),
  pub readonly work: Int = 0,  // About how many seats could have been tried in the time spent here.
}

pub fn Groups.new(buses: [Bus], policy: Policy) -> Groups { Groups { buses, policy } }

pub fn Groups.cost(self, group: Int) -> Int { @known[group].cost }

pub fn Groups.members(self, group: Int) -> List<Int> { @known[group].members }

pub fn Groups.empty(edit self, charger: Charger) -> Int { @find(charger, []) }

// The same group with this bus added, or taken out if it was in it.
pub fn Groups.toggle(edit self, group: Int, bus: Int) -> Int {
  if @known[group].neighbors[bus] is some(neighbor) { return neighbor }
  members = @members(group)
  toggled = if members.has(bus) { members.filter(it => it != bus) } else { members + [bus] }
  neighbor = @find(@known[group].charger, toggled.sorted())
  @known[group].neighbors[bus] = neighbor
  @known[neighbor].neighbors[bus] = group
  neighbor
}

fn Groups.find(edit self, charger: Charger, take members: List<Int>) -> Int {
  key = (charger, copy members)
  if @positions.get(key) is some(group) { return group }
  missing = shortfalls(charger, members.map(bus => @buses[bus]), @policy)
  cost = missing.sum(cost_of_missing) + max(0, members.size - charger.cables) * nuisance_cost
  @work += work_per_group + work_per_member * members.size
  @positions[key] = @known.size
  @known.push(Group { charger, members, cost, neighbors: List.filled(@buses.size, none) })
  @known.size - 1
}
