[
  {"id": "ann", "family": "Ames", "width": 4000, "height": 6000,
   "faces": [{"x": 1400, "y": 900, "width": 1200, "height": 1600}]},
  {"id": "bo", "family": "Berg", "width": 4000, "height": 6000,
   "faces": [{"x": 80, "y": 1500, "width": 1200, "height": 1600}]},
  {"id": "class-3b", "class_picture": true, "width": 6000, "height": 4000,
   "faces": [{"x": 700, "y": 1500, "width": 300, "height": 400},
             {"x": 5000, "y": 1600, "width": 300, "height": 400}]}
]
