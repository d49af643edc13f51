{
  "census_date": "2021-03-21",
  "kinds": ["work", "living here", "living abroad"],
  "definitions": [
    {"name": "worked last week", "counts": ["work"], "period": "last week", "threshold": "any"},
    {"name": "here most of last year", "counts": ["living here"], "period": "last year", "threshold": "most"}
  ]
}
