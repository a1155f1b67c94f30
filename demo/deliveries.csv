series,key,id,happened_at,recorded_at,value
delay_minutes,north,p1,2027-01-02T10:00:00Z,2027-01-02T10:01:00Z,10
delay_minutes,north,p2,2027-01-03T16:00:00Z,2027-01-04T10:00:00Z,35
delay_minutes,north,p1,2027-01-02T10:00:00Z,2027-01-05T08:00:00Z,
delay_minutes,south,p3,2027-01-03T12:00:00Z,2027-01-03T12:02:00Z,-4
