{
  "today": "2027-01-06",
  "next_visit": "2027-01-13",
  "spirals": [
    {
      "name": "A1 Yogurt", "capacity": 8, "daily_sales": 1, "load_end": "front",
      "items": ["2027-01-05", "2027-01-08", "2027-01-14"],
      "fresh": [{"expires": "2027-01-10", "count": 2}, {"expires": "2027-01-27", "count": 12}]
    },
    {
      "name": "A2 Egg sandwich", "capacity": 10, "daily_sales": 1.5, "load_end": "back",
      "items": ["2027-01-08", "2027-01-07", "2027-01-08", "2027-01-09"],
      "fresh": [{"expires": "2027-01-11", "count": 12}],
      "costs": {"pulled_item": 210, "missed_sale": 140}
    }
  ]
}
