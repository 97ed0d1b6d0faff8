{
  "roads": {
    "mill-st": {"from": "west", "to": "mill", "seconds": 60},
    "old-bridge": {"from": "mill", "to": "harbor", "seconds": 60, "limits": {"weight_kg": 20000}},
    "dock-rd": {"from": "east", "to": "harbor", "seconds": 300},
    "ring-rd": {"from": "west", "to": "east", "seconds": 200},
    "hill-rd": {"from": "east", "to": "hill", "seconds": 90}
  },
  "stations": {
    "S1": {"name": "West Station", "junction": "west"},
    "S2": {"name": "East Station", "junction": "east"}
  },
  "vehicles": {
    "E1": {"station": "S1", "kind": "engine", "weight_kg": 18000, "height_cm": 310},
    "L1": {"station": "S1", "kind": "ladder", "weight_kg": 32000, "height_cm": 380},
    "E2": {"station": "S2", "kind": "engine", "weight_kg": 18000, "height_cm": 310}
  },
  "districts": {
    "harbor": {
      "name": "Harbor",
      "junction": "harbor",
      "engines": {"required": 1, "within_seconds": 240},
      "ladders": {"required": 1, "within_seconds": 600}
    },
    "hill": {
      "name": "Chapel Hill",
      "junction": "hill",
      "engines": {"required": 1, "within_seconds": 240, "backups": 0},
      "ladders": {"required": 0, "within_seconds": 600, "backups": 0}
    }
  }
}
