{"name": "delay", "service": "deliveries", "series": "delay_minutes", "key": "depot",
 "id": "parcel", "look_back": "7d", "split": "2027-01-06", "as_of": "2027-01-08"}
