series,key,id,happened_at,recorded_at,value
backlog,north,monday,2027-01-04T06:00:00Z,2027-01-04T06:05:00Z,40
backlog,north,monday,2027-01-04T06:00:00Z,2027-01-04T11:00:00Z,140
backlog,south,monday,2027-01-04T06:00:00Z,2027-01-04T15:00:00Z,25
staff,north,early,2027-01-04T06:00:00Z,2027-01-01T00:00:00Z,12
staff,north,late,2027-01-04T14:00:00Z,2027-01-01T00:00:00Z,8
staff,north,night,2027-01-04T22:00:00Z,2027-01-01T00:00:00Z,4
staff,north,late,2027-01-04T14:00:00Z,2027-01-04T11:00:00Z,5
