parcel,at,depot
p4,2027-01-04T09:00:00Z,north
p5,2027-01-04T12:00:00Z,north
p6,2027-01-06T09:00:00Z,north
p7,2027-01-04T09:00:00Z,south
