junction
Depot
Station
Hospital
Harbor
