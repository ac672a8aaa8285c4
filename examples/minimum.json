{
  "today": "2027-01-06",
  "next_visit": "2027-01-13",
  "spirals": [
    {
      "name": "C1 Mints", "capacity": 12, "load_end": "back",
      "daily_sales": 0.1, "busy_sales": 0.2, "min_items": 6,
      "items": ["2027-03-01"],
      "fresh": [{"expires": "2027-05-06", "count": 4}]
    }
  ]
}
