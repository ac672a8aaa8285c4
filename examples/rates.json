{
  "today": "2027-01-06",
  "next_visit": "2027-01-13",
  "spirals": [
    {
      "name": "B1 Milk", "capacity": 12, "load_end": "back",
      "daily_sales": 1, "slow_sales": 0.5, "busy_sales": 1.3,
      "items": ["2027-01-09", "2027-01-09", "2027-01-15"],
      "fresh": [{"expires": "2027-01-12", "count": 3}, {"expires": "2027-01-20", "count": 12}]
    }
  ]
}
