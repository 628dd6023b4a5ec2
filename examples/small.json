{
  "row_spacing": 4,
  "tree_spacing": 3,
  "max_distance": 5,
  "min_shared_days": 3,
  "varieties": [
    {"name": "Gala", "code": "G", "bloom": {"first": "2027-04-13", "last": "2027-04-23"}},
    {"name": "Snowdrift", "code": "S", "bloom": {"first": "2027-04-16", "last": "2027-04-28"},
     "fertilizes": ["Gala"]}
  ],
  "stock": [{"variety": "Snowdrift", "count": 5}],
  "map": [
    "G G G",
    "G . G"
  ]
}
