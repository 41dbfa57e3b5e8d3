{
  "time_zone": "America/Chicago",
  "grace_before_minutes": 5,
  "grace_after_minutes": 10,
  "zones": {
    "101": {"max_stay_minutes": 120},
    "102": {"max_stay_minutes": 120},
    "103": {"max_stay_minutes": 600},
    "900": {}
  },
  "neighbors": [["101", "102"], ["102", "103"]],
  "offenses": {
    "NOPAY": {"kind": "unpaid", "description": "parking without payment"},
    "EXPIRED": {"kind": "unpaid", "description": "parking at an expired meter"},
    "OVERSTAY": {"kind": "overstay", "description": "staying past the time limit"},
    "HYDRANT": {"kind": "unrelated", "description": "blocking a fire hydrant"}
  }
}
