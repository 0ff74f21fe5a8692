{ "rest_minutes": 180, "plays_per_day": 3 }
