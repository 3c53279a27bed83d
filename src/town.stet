// The road network. Junctions are numbered from 0, in the order of their file.
import graph

pub type Minutes = Decimal(3)

// A one-way road segment. Here and everywhere else, a time is a whole number of thousandths of a
// minute, so that sums and ties are exact.
pub data Road { from: Size, to: Size, time: u32 }

// The time of a journey that can't be made. It's longer than any that can.
pub const no_route = Int.max_value()

pub type Town {
  pub readonly names: List<Text>,
  pub readonly roads: List<Road>,
  pub readonly spots: List<Size>,  // The junctions where parking is allowed.
  pub readonly forward: graph.Network,
  backward: graph.Network,
  road_times: List<u32>,
}
  claim @forward.graph.node_count == @names.size > 0

// There has to be a junction, and the roads and the spots may only name those that exist.
pub fn Town.new(take names: List<Text>, take roads: List<Road>, take spots: List<Size>) -> Town {
  require names.size > 0, spots.all(spot => spot < names.size)

  forward = graph.Network.from_edges(names.size, roads.map(road => (Int(road.from), Int(road.to))))
    else panic("each road joins two junctions, and there are under a billion of either")
  backward = forward.reversed()
  road_times = roads.map(road => road.time)
  Town { names, roads, spots, forward, backward, road_times }
}

// Returns the time that it takes to drive from `start` to each junction.
pub fn Town.times_from(self, start: Size) -> List<Int> {
  claim result.size == @names.size

  fastest_times(@forward, @road_times, start)
}

// Returns the time that it takes to drive from each junction to `goal`.
pub fn Town.times_to(self, goal: Size) -> List<Int> { fastest_times(@backward, @road_times, goal) }

fn fastest_times(network: graph.Network, road_times: [u32], start: Size) -> List<Int> {
  paths = network.shortest_paths([start], road_times)
  List.filled_by(network.graph.node_count, junction => paths.cost(junction) else no_route)
}
