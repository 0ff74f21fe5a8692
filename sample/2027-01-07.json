{
  "sign_on": 21600,
  "rows": [
    {"title": "Welcome and prayer", "role": {"item": "normal"}, "length": 120, "overlap": 0},
    {"title": "Morning on the Reef", "role": {"item": "optional"}, "length": 192, "overlap": 12},
    {"title": "Funeral notice: Tui family", "role": {"item": "essential"}, "length": 90, "overlap": 0},
    {"title": "Birthday greetings", "role": {"item": "normal"}, "length": 130, "overlap": 5},
    {"title": "Shipping forecast", "role": {"bulletin": 22500}, "length": 180, "overlap": 0},
    {"title": "Supply boat times", "role": {"item": "essential"}, "length": 105, "overlap": 0},
    {"title": "Trade Wind Blues", "role": {"item": "optional"}, "length": 255, "overlap": 25},
    {"title": "Family messages", "role": {"item": "essential"}, "length": 360, "overlap": 0},
    {"title": "Store specials", "role": {"item": "optional"}, "length": 45, "overlap": 0},
    {"title": "Shipping forecast", "role": {"bulletin": 23400}, "length": 180, "overlap": 0}
  ]
}
