{
  "Teams": ["Albion", "Borough", "City", "Dynamo"],
  "Results": [
    {"Home": "Albion", "Away": "Borough", "HomeGoals": 1, "AwayGoals": 0},
    {"Home": "Albion", "Away": "City", "HomeGoals": 2, "AwayGoals": 0},
    {"Home": "Albion", "Away": "Dynamo", "HomeGoals": 0, "AwayGoals": 0},
    {"Home": "Borough", "Away": "City", "HomeGoals": 1, "AwayGoals": 0},
    {"Home": "Borough", "Away": "Dynamo", "HomeGoals": 1, "AwayGoals": 0},
    {"Home": "City", "Away": "Dynamo", "HomeGoals": 1, "AwayGoals": 0}
  ],
  "HasSplit": true,
  "AfterSplit": {
    "Results": [{"Home": "City", "Away": "Dynamo", "HomeGoals": 1, "AwayGoals": 0}],
    "Penalties": [{"Team": "Albion", "Points": 1}]
  }
}
