{
  "sites": [
    {"name": "Kelp-Corner", "at": [146.976, -43.542]},
    {"name": "Black-Reef", "at": [147.010, -43.458]},
    {"name": "Island-Lee", "at": [147.104, -43.508]},
    {"name": "Seal-Ledge", "at": [147.058, -43.502]},
    {"name": "South-Cape", "at": [146.970, -43.625]}
  ],
  "ramps": [
    {"name": "Southport", "at": [146.945, -43.481], "routes": [
      {"to": "Kelp-Corner", "via": [[146.998, -43.519]]},
      {"to": "Black-Reef", "via": []},
      {"to": "Island-Lee", "via": [[147.070, -43.475], [147.095, -43.476]]},
      {"to": "Seal-Ledge", "via": []},
      {"to": "South-Cape", "via": [[147.000, -43.515], [147.040, -43.580], [147.025, -43.605]]}
    ]}
  ]
}
