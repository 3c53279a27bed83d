// The files of some small towns, for the tests that run the command.
pub data Folder { junctions: Text, roads: Text, parking: Text, fleet: Text = "trucks\n2\n" }

// A one-way ring of three junctions, with a two-way lane out to the Farm.
pub const ring = Folder {
  junctions: "junction\nDepot\nMill\nQuay\nFarm\n",
  roads: "from,to,minutes\nDepot,Mill,2\nMill,Quay,3\nQuay,Depot,4\nMill,Farm,6.5\nFarm,Mill,7\n",
  parking: "junction\nDepot\nQuay\n",
}

// A ring of nine junctions that's quicker one way, with lay-bys and a fixed truck.
pub const long_ring = Folder {
  junctions: "junction\nGate\nMill\nQuay\nFarm\nPark\nHill\nFord\nDock\nShed\n",
  roads: "from,to,minutes\nGate,Mill,5.5\nMill,Gate,11\nMill,Quay,2.5\nQuay,Mill,6\n"
    + "Quay,Farm,5\nFarm,Quay,4.5\nFarm,Park,2\nPark,Farm,7\nPark,Hill,3.5\nHill,Park,6.5\n"
    + "Hill,Ford,4\nFord,Hill,5\nFord,Dock,2\nDock,Ford,10.5\nDock,Shed,3\nShed,Dock,9.5\n"
    + "Shed,Gate,4\nGate,Shed,7\n",
  parking: "junction,capacity,fixed\nShed,,\nDock,1,\nFord,,\nHill,1,1\nPark,1,\nFarm,1,\n"
    + "Quay,,\nMill,,\nGate,1,\n",
  fleet: "trucks\n6\n",
}

// One street from West to East, whose two directions take different times.
pub const street = Folder {
  junctions: "junction\nWest\nMill\nCenter\nPark\nEast\n",
  roads: "from,to,minutes\nWest,Mill,2\nMill,West,3\nMill,Center,4\nCenter,Mill,5\n"
    + "Center,Park,1\nPark,Center,1.5\nPark,East,6.5\nEast,Park,7\n",
  parking: "junction\nWest\nMill\nCenter\nPark\nEast\n",
}

// A shorter street, with its spots listed out of order.
pub const lane = Folder {
  junctions: "junction\nWest\nMill\nEast\n",
  roads: "from,to,minutes\nWest,Mill,2\nMill,West,3\nMill,East,4\nEast,Mill,5\n",
  parking: "junction\nEast\nMill\nWest\n",
}

// The way from A to C takes 2 minutes through B, or 9 by the direct road.
pub const shortcut = Folder {
  junctions: "junction\nA\nB\nC\n",
  roads: "from,to,minutes\nA,B,1\nA,C,9\nB,C,1\n",
  parking: "junction\nA\n",
}

// Trucks are quicker from A, so they only wait at B if A has no room.
pub const two_spots = Folder {
  junctions: "junction\nA\nB\n",
  roads: "from,to,minutes\nA,B,1\nB,A,2\n",
  parking: "junction\nA\nB\n",
}
