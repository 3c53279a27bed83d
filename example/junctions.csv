junction
Depot
Market
Station
Hospital
Bridge
Harbor
Airport
Hilltop
