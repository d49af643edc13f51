[
  {
    "name": "Ana",
    "dates": {"moved": ["spring 2020"], "hired": ["March 2020 to April 2020"], "quit": ["winter 2020/21"]},
    "order": [["moved", "hired"]],
    "spells": [
      {"kind": "living here", "from": "moved", "ongoing": true},
      {"kind": "work", "from": "hired", "through": "quit"}
    ]
  },
  {
    "name": "Ben",
    "dates": {"moved": ["summer 2020"], "first shift": ["last week"], "last shift": ["last week"]},
    "spells": [
      {"kind": "living abroad", "always": true, "until": "moved"},
      {"kind": "living here", "from": "moved", "ongoing": true},
      {"kind": "work", "from": "first shift", "through": "last shift"}
    ]
  },
  {
    "name": "Chloe",
    "dates": {"moved": ["autumn 2020"], "wedding": ["2020"], "hired": ["early June 2020"]},
    "order": [["moved", "wedding", "hired"]],
    "spells": [
      {"kind": "living here", "from": "moved", "ongoing": true},
      {"kind": "work", "from": "hired", "ongoing": true}
    ]
  }
]
