series,key,id,happened_at,recorded_at,value
delay_minutes,north,p1,2027-01-02T10:00:00Z,2027-01-02T10:01:00Z,10
delay_minutes,north,p2,2027-01-03T16:00:00Z,2027-01-04T10:00:00Z,35
delay_minutes,north,p1,2027-01-02T10:00:00Z,2027-01-05T08:00:00Z,
delay_minutes,south,p3,2027-01-03T12:00:00Z,2027-01-03T12:02:00Z,-4
delay_minutes,south,p7,2027-01-05T10:00:00Z,2027-01-05T10:01:00Z,15
delay_minutes,north,p5,2027-01-05T11:00:00Z,2027-01-05T11:01:00Z,5
delay_minutes,north,p5,2027-01-05T11:00:00Z,2027-01-05T14:00:00Z,
delay_minutes,north,p4,2027-01-06T15:00:00Z,2027-01-06T15:01:00Z,240
delay_minutes,south,p7,2027-01-05T10:00:00Z,2027-01-07T08:00:00Z,50
delay_minutes,north,p6,2027-01-07T12:00:00Z,2027-01-07T12:01:00Z,20
