[
  {"id": "1001", "family": "Ames", "batch": "3B", "sealed": true, "prints": [
    {"photo": "ann", "width": 8, "height": 10, "quantity": 1},
    {"photo": "ann", "width": 5, "height": 7, "quantity": 2}]},
  {"id": "1002", "family": "Berg", "batch": "3B", "sealed": false, "prints": [
    {"photo": "bo", "width": 5, "height": 7, "quantity": 2},
    {"photo": "class-3b", "width": 8, "height": 10, "quantity": 1}]},
  {"id": "1003", "family": "Cole", "batch": "3B", "sealed": false, "prints": [
    {"photo": "class-3b", "width": 10, "height": 8, "quantity": 1}]},
  {"id": "1004", "family": "Ames", "batch": "1A", "sealed": false, "prints": [
    {"photo": "ann", "width": 8, "height": 10, "quantity": 3}]}
]
