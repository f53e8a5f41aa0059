{
  "id": "1998",
  "date": "1998-04-02",
  "image": "panel-1998.tif",
  "registration": {
    "landmarks": [
      {"name": "top left nail", "image": [100, 100], "shared": [0, 0]},
      {"name": "top right nail", "image": [2100, 101], "shared": [400, 0]},
      {"name": "bottom right nail", "image": [2100, 1600], "shared": [400, 300]},
      {"name": "bottom left nail", "image": [99, 1600], "shared": [0, 300]}
    ]
  },
  "regions": [
    {"id": "stain", "kind": "stain", "outline": [[350, 350], [850, 330], [860, 600], [340, 610]]},
    {"id": "crack", "kind": "crack", "outline": [[1100, 200], [1200, 700], [1150, 1200], [1153, 1200], [1203, 700], [1103, 200]]},
    {"id": "flake-1", "kind": "flaking", "outline": [[1600, 1100], [1750, 1100], [1750, 1300], [1600, 1300]]},
    {"id": "flake-2", "kind": "flaking", "outline": [[1800, 1100], [1950, 1100], [1950, 1300], [1800, 1300]]},
    {"id": "drip", "kind": "stain", "outline": [[400, 1200], [500, 1200], [500, 1400], [400, 1400]]}
  ]
}
