{"entries": [
  {
    "ticket": {"number": 75, "weather": "gale"},
    "orders": ["sound", {"steer": "northwest"}, {"steer": "drift"}, "sound"],
    "tracing": {"pin": {"hour": 2, "square": {"column": 3, "row": 4}}, "wind": {"east": -2, "south": 1}},
    "has_seen_overlay": true,
    "is_delivered": false
  },
  {
    "ticket": {"number": 1, "weather": "breeze"},
    "orders": [
      "sound", {"steer": "northwest"}, "sound", {"steer": "southeast"}, "sound", {"steer": "northeast"},
      "sound", {"steer": "west"}, "sound", {"steer": "northwest"}, "sound",
      {"drop_mail": {"square": {"column": 13, "row": 19}, "wind": {"east": 1, "south": 0}}}
    ],
    "tracing": {"pin": {"hour": 5, "square": {"column": 13, "row": 19}}, "wind": {"east": 1, "south": 0}},
    "has_seen_overlay": false,
    "is_delivered": true
  }
]}
