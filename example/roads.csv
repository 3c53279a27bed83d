from,to,minutes
Depot,Market,3
Market,Station,2
Station,Depot,4
Market,Hospital,4
Hospital,Market,4.5
Station,Bridge,5
Bridge,Station,5
Bridge,Harbor,3
Harbor,Bridge,3.5
Harbor,Airport,6
Airport,Bridge,7
Hospital,Hilltop,8.5
Hilltop,Depot,6
