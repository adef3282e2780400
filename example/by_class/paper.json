{
  "unit": "inches",
  "width": 12,
  "height": 18,
  "edge_margin": 0.25,
  "gap": 0.125,
  "safe_inset": 0.125,
  "min_resolution": 150,
  "bins": 24
}
