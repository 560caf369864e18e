lamp,latitude,longitude,watts,schedule
High St 1,51.5074,-0.1278,70,night
Mill Lane 2,51.5101,-0.1340,36.5,
