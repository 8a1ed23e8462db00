{"type": "FeatureCollection", "features": [
  {"type": "Feature", "properties": {"name": "An invented mainland"},
   "geometry": {"type": "Polygon", "coordinates": [[
     [146.50, -43.00], [146.50, -43.52], [146.80, -43.55], [146.90, -43.60], [146.97, -43.62],
     [147.02, -43.60], [147.03, -43.58], [146.99, -43.57], [146.97, -43.54], [146.99, -43.52],
     [146.95, -43.50], [146.94, -43.48], [146.97, -43.46], [147.03, -43.45], [147.05, -43.40],
     [147.10, -43.00], [146.50, -43.00]]]}},
  {"type": "Feature", "properties": {"name": "An invented island"},
   "geometry": {"type": "Polygon", "coordinates": [[
     [147.07, -43.48], [147.06, -43.51], [147.08, -43.54], [147.12, -43.54], [147.13, -43.52],
     [147.10, -43.51], [147.09, -43.48], [147.07, -43.48]]]}}
]}
