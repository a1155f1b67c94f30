[
  {"name": "backlog", "service": "depots", "series": "backlog",
   "key": "depot", "summary": "latest", "max_age": "12h"},
  {"name": "delay_7d", "service": "deliveries", "series": "delay_minutes",
   "key": "depot", "summary": "average", "max_age": "7d"}
]
