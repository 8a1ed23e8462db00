{"issued": "2040-01-08T17:00:00+11:00", "hours": [
  {"time": "2040-01-09T05:00:00+11:00", "wind": {"from": 300, "knots": 8},
   "swells": [{"from": 240, "metres": 1.8}, {"from": 70, "metres": 0.3}]},
  {"time": "2040-01-09T06:00:00+11:00", "wind": {"from": 300, "knots": 8},
   "swells": [{"from": 240, "metres": 1.8}, {"from": 70, "metres": 0.3}]},
  {"time": "2040-01-09T07:00:00+11:00", "wind": {"from": 300, "knots": 10},
   "swells": [{"from": 240, "metres": 1.8}, {"from": 70, "metres": 0.3}]},
  {"time": "2040-01-09T08:00:00+11:00", "wind": {"from": 290, "knots": 10},
   "swells": [{"from": 240, "metres": 1.9}, {"from": 70, "metres": 0.3}]},
  {"time": "2040-01-09T09:00:00+11:00", "wind": {"from": 290, "knots": 12},
   "swells": [{"from": 240, "metres": 1.9}, {"from": 70, "metres": 0.3}]},
  {"time": "2040-01-09T10:00:00+11:00", "wind": {"from": 280, "knots": 12},
   "swells": [{"from": 240, "metres": 1.9}, {"from": 70, "metres": 0.3}]},
  {"time": "2040-01-09T11:00:00+11:00", "wind": {"from": 270, "knots": 14},
   "swells": [{"from": 240, "metres": 2.0}, {"from": 70, "metres": 0.3}]},
  {"time": "2040-01-09T12:00:00+11:00", "wind": {"from": 250, "knots": 14},
   "swells": [{"from": 240, "metres": 2.0}, {"from": 70, "metres": 0.3}]},
  {"time": "2040-01-09T13:00:00+11:00", "wind": {"from": 220, "knots": 15},
   "swells": [{"from": 240, "metres": 2.0}, {"from": 70, "metres": 0.3}]},
  {"time": "2040-01-09T14:00:00+11:00", "wind": {"from": 180, "knots": 15},
   "swells": [{"from": 240, "metres": 2.1}, {"from": 70, "metres": 0.3}]},
  {"time": "2040-01-09T15:00:00+11:00", "wind": {"from": 150, "knots": 16},
   "swells": [{"from": 240, "metres": 2.1}, {"from": 70, "metres": 0.3}]},
  {"time": "2040-01-09T16:00:00+11:00", "wind": {"from": 130, "knots": 18},
   "swells": [{"from": 240, "metres": 2.1}, {"from": 70, "metres": 0.3}]},
  {"time": "2040-01-09T17:00:00+11:00", "wind": {"from": 120, "knots": 22},
   "swells": [{"from": 240, "metres": 2.2}, {"from": 70, "metres": 0.3}]},
  {"time": "2040-01-09T18:00:00+11:00", "wind": {"from": 120, "knots": 24},
   "swells": [{"from": 240, "metres": 2.2}, {"from": 70, "metres": 0.3}]}
]}
