// The road network. Junctions are numbered from 0, in the order of their file.
part proofs/routes

import graph

pub type Minutes = Decimal(3)

// A one-way road segment. Here and everywhere else, a time is a whole number of thousandths of a
// minute, so that sums and ties are exact.
pub data Road { from: Size, to: Size, time: u32 }

// The time of a journey that can't be made. It's longer than any that can.
pub const no_route = Int.max_value()

pub type Capacity = Int where it >= 0

// The capacity of a spot that has none given. No fleet is larger.
pub const no_limit = Int.max_value()

// How many trucks may wait at a spot, and how many have to.
pub data Limits { capacity: Capacity = no_limit, fixed: Size = 0 } where fixed <= capacity

pub type Town {
  pub readonly names: List<Text>,
  pub readonly roads: List<Road>,
  pub readonly spots: List<Size>,          // The junctions where parking is allowed.
  pub readonly limits: Map<Size, Limits>,  // For the spots that have any given, or are closed.
  pub readonly closed: List<Size>,         // The spots that are closed for just this run.
  pub readonly forward: graph.Network,
  backward: graph.Network,
  road_times: List<u32>,
}
  claim @names.size > 0
  claim @forward.graph.node_count == @backward.graph.node_count == @names.size
  claim every road in @roads { road.from < @names.size and road.to < @names.size }
  claim every spot in @spots { spot < @names.size }
  claim @spots.all_distinct(spot => spot) and every spot, _ in @limits { @spots.has(spot) }
  claim every spot in @closed { @limits.get(spot) == Limits { capacity: 0 } }

// There has to be a junction, and the roads and the spots may only name those that exist.
pub fn Town.new(
  take names: List<Text>,
  take roads: List<Road>,
  take spots: List<Size>,
  take limits: Map<Size, Limits>,
) -> Town {
  require names.size > 0, spots.all(spot => spot < names.size)
  require roads.all(road => road.from < names.size and road.to < names.size)
  proved require spots.all_distinct(spot => spot), every spot, _ in limits { spots.has(spot) }
  claim result.names == old names and result.roads == old roads and result.spots == old spots
  claim identical(result.limits, old limits) and result.closed.is_empty()

  forward = graph.Network.from_edges(names.size, roads.map(road => (Int(road.from), Int(road.to))))
    else panic("there are under a billion junctions and roads")
  backward = forward.reversed()
  road_times = roads.map(road => road.time)
  Town { names, roads, spots, limits, closed: [], forward, backward, road_times }
}

// Whether this is the everyday town, but with no room at these spots, which had no fixed trucks.
pub spec fn Town.is_closed_from(self, everyday: Town, spots: [Size]) -> Bool {
  @names == everyday.names
    and @roads == everyday.roads
    and @spots == everyday.spots
    and every spot in @spots {
      if spots.has(spot) {
        @limits.get(spot) == Limits { capacity: 0 } and everyday.fixed_at(spot) == 0
      } else {
        @limits.get(spot) == everyday.limits.get(spot)
      }
    }
}

// Takes away all the room at these spots. Their junctions and roads stay as they are.
pub fn Town.close(edit self, spots: [Size]) {
  proved require every spot in spots { @spots.has(spot) and @fixed_at(spot) == 0 }
  claim @closed == old @closed + spots and @is_closed_from(old self, spots)
  claim @fixed_count() == (old self).fixed_count()

  for spot in spots { @limits[spot] = Limits { capacity: 0 } }
  @closed.extend(spots)
}

pub fn Town.capacity(self, spot: Size) -> Capacity { @limits.get(spot)?.capacity else no_limit }

pub fn Town.fixed_at(self, spot: Size) -> Size { @limits.get(spot)?.fixed else 0 }

pub fn Town.fixed_count(self) -> Int { @spots.sum(spot => Int(@fixed_at(spot))) }

pub spec data Route { roads: List<Road> }

// Whether a driver can follow these roads from `start` to `goal`, each in its own direction.
pub spec fn Town.leads(self, route: [Road], start: Int, goal: Int) -> Bool {
  last = route.last() else return start == goal
  @roads.has(last) and last.to == goal and @leads(route[..route.size - 1], start, last.from)
}

pub spec fn duration(route: [Road]) -> Int {
  claim result >= 0

  last = route.last() else return 0
  duration(route[..route.size - 1]) + last.time
}

// Whether some route from `start` to `goal` takes no longer than `limit`.
pub spec fn Town.can_drive(self, start: Int, goal: Int, limit: Int) -> Bool {
  any route: Route {
    @leads(route.roads, start, goal) and duration(route.roads) <= limit
  }
}

// Whether a driver can get from `start` to `goal` at all.
pub spec fn Town.has_route(self, start: Int, goal: Int) -> Bool {
  any route: Route { @leads(route.roads, start, goal) }
}

pub type Direction = forward | backward

pub spec fn Town.links(self, direction: Direction, source: Int, junction: Int) -> Bool {
  if direction == :forward { @has_route(source, junction) } else { @has_route(junction, source) }
}

// Flags each junction that one of the sources has a route to, or going backward, each that has a
// route to one of them.
pub fn Town.reached(self, direction: Direction, sources: [Size]) -> List<Bool> {
  require sources.all(source => source < @names.size)
  claim result.size == @names.size
  claim every junction, is_reached in result {
    is_reached == any source in sources { @links(direction, source, junction) }
  }

  network = if direction == :forward { @forward } else { @backward }
  var is_reached = List.filled(@names.size, false), pending = copy sources
  for source in sources {
    invariant is_reached.size == @names.size

    is_reached[source] = true
  }

  prove every source in sources { @links(direction, source, source) } by {
    route_to_itself(self, source)
  }

  while pending.pop() is some(here) {
    invariant every source in sources { is_reached[source] }
    invariant every junction, flag in is_reached {
      if flag {
        any source in sources { @links(direction, source, junction) }
      }
    }

    for number in network.out_edges(here) {
      road = @roads[number]
      if road.leaves(direction, is_reached) {
        proof road_links(self, direction, sources, road)
        is_reached[road.far_end(direction)] = true
        pending.push(road.far_end(direction))
      }
    }
  }

  if @roads.any(road => road.leaves(direction, is_reached)) { panic("the network has every road") }

  proof no_route_leaves(self, direction, is_reached)
  is_reached
}

fn Road.near_end(self, direction: Direction) -> Size {
  if direction == :forward { @from } else { @to }
}

fn Road.far_end(self, direction: Direction) -> Size {
  if direction == :forward { @to } else { @from }
}

// Whether the road goes from a junction that's been reached to one that hasn't.
fn Road.leaves(self, direction: Direction, is_reached: [Bool]) -> Bool {
  require @from < is_reached.size, @to < is_reached.size

  is_reached[@near_end(direction)] and not is_reached[@far_end(direction)]
}

// Returns the time that it takes to drive from `start` to each junction.
pub fn Town.times_from(self, start: Size) -> List<Int> {
  claim result.size == @names.size
  claim every goal, time in result { not @can_drive(start, goal, time - 1) }
  claim every goal, time in result { time == no_route or @can_drive(start, goal, time) }

  times = fastest_times(@forward, @road_times, start)
  if times[start] != 0 or @roads.any(road => times[road.to] - road.time > times[road.from]) {
    panic("no road is a shortcut to a fastest time")
  }

  proof nothing_beats_from(self, times, start)
  @check_routes_exist(:forward, start, times)
  times
}

// Returns the time that it takes to drive from each junction to `goal`.
pub fn Town.times_to(self, goal: Size) -> List<Int> {
  claim result.size == @names.size
  claim every start, time in result { not @can_drive(start, goal, time - 1) }
  claim every start, time in result { time == no_route or @can_drive(start, goal, time) }

  times = @lower_bounds_to(goal)
  @check_routes_exist(:backward, goal, times)
  times
}

// Returns a time from each junction to `goal` that no route beats. That's all that the search needs
// to rule a placement out, so it saves the check that each time can be driven.
pub fn Town.lower_bounds_to(self, goal: Size) -> List<Int> {
  claim result.size == @names.size
  claim every start, time in result { not @can_drive(start, goal, time - 1) }

  times = fastest_times(@backward, @road_times, goal)
  if times[goal] != 0 or @roads.any(road => times[road.from] - road.time > times[road.to]) {
    panic("no road is a shortcut to a fastest time")
  }

  proof nothing_beats_to(self, times, goal)
  times
}

spec fn Town.links_within(
  self,
  direction: Direction,
  source: Int,
  junction: Int,
  limit: Int,
) -> Bool {
  if direction == :forward {
    @can_drive(source, junction, limit)
  } else {
    @can_drive(junction, source, limit)
  }
}

// Follows the roads that keep to `times` from `source`, and panics unless that gets to every
// junction that has a time.
fn Town.check_routes_exist(self, direction: Direction, source: Size, times: [Int]) {
  require times.size == @names.size, source < times.size, times[source] == 0
  claim every junction, time in times {
    time == no_route or @links_within(direction, source, junction, time)
  }

  network = if direction == :forward { @forward } else { @backward }
  var is_driven = List.filled(times.size, false), pending: List<Size> = [source]
  is_driven[source] = true
  proof staying_put(self, source)
  while pending.pop() is some(here) {
    invariant every junction, time in times {
      if is_driven[junction] { @links_within(direction, source, junction, time) }
    }

    for number in network.out_edges(here) {
      road = @roads[number]
      (near, far) = (road.near_end(direction), road.far_end(direction))
      if is_driven[near] and not is_driven[far] and times[near] + road.time == times[far] {
        proof road_adds_time(self, direction, source, road, times[near])
        is_driven[far] = true
        pending.push(far)
      }
    }
  }

  for junction, time in times {
    if time != no_route and not is_driven[junction] { panic("some route takes each fastest time") }
  }
}

fn fastest_times(network: graph.Network, road_times: [u32], start: Size) -> List<Int> {
  // allow(slow-guard): the list that's checked has one item.
  paths = network.shortest_paths([start], road_times)
  List.filled_by(network.graph.node_count, junction => paths.cost(junction) else no_route)
}
