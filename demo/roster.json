[
  {"name": "staff", "service": "depots", "series": "staff",
   "key": "depot", "summary": "latest", "max_age": "7d", "ahead": "6h"},
  {"name": "staff_now", "service": "depots", "series": "staff",
   "key": "depot", "summary": "latest", "max_age": "7d"}
]
