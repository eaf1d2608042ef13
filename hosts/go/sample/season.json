{
  "Teams": ["Albion", "Borough", "City", "Dynamo", "Eastside", "Forest"],
  "Results": [
    {"Home": "Albion", "Away": "Eastside", "HomeGoals": 2, "AwayGoals": 0},
    {"Home": "Forest", "Away": "Albion", "HomeGoals": 0, "AwayGoals": 2},
    {"Home": "Albion", "Away": "Dynamo", "HomeGoals": 1, "AwayGoals": 0},
    {"Home": "Borough", "Away": "City", "HomeGoals": 0, "AwayGoals": 3},
    {"Home": "City", "Away": "Dynamo", "HomeGoals": 0, "AwayGoals": 1},
    {"Home": "Dynamo", "Away": "Borough", "HomeGoals": 1, "AwayGoals": 2},
    {"Home": "Eastside", "Away": "Forest", "HomeGoals": 1, "AwayGoals": 1}
  ],
  "Penalties": [{"Team": "Albion", "Points": 3}],
  "CupWinners": [{"Cup": "National Cup", "Team": "Albion"}]
}
