{
  "row_spacing": 4.5,
  "tree_spacing": 3,
  "max_distance": 7,
  "min_shared_days": 4,
  "varieties": [
    {
      "name": "Gala",
      "code": "G",
      "bloom": {"first": "2027-04-14", "last": "2027-04-24"},
      "fertilizes": ["Jonagold"]
    },
    {
      "name": "Jonagold",
      "code": "J",
      "bloom": {"first": "2027-04-15", "last": "2027-04-25"},
      "has_sterile_pollen": true
    },
    {
      "name": "Snowdrift",
      "code": "S",
      "bloom": {"first": "2027-04-16", "last": "2027-04-28"},
      "fertilizes": ["Gala", "Jonagold"]
    }
  ],
  "map": [
    "G G G G G G G G G G",
    "G G G G G G G G G G",
    "G G G . . G G G G G",
    "J J J . . J J J J J",
    "J J J J J J J J J J",
    "J J J J J J J J . ."
  ]
}
