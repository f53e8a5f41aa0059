{
  "id": "2010",
  "date": "2010-09-14",
  "image": "panel-2010.tif",
  "treatment": "surface cleaning",
  "registration": {
    "landmarks": [
      {"name": "top left nail", "image": [200, 60], "shared": [0, 0]},
      {"name": "top right nail", "image": [3400, 156], "shared": [400, 0]},
      {"name": "bottom right nail", "image": [3327, 2555], "shared": [400, 300]},
      {"name": "bottom left nail", "image": [128, 2458], "shared": [0, 300]}
    ]
  },
  "regions": [
    {"id": "left", "kind": "stain", "outline": [[603, 488], [867, 496], [856, 864], [592, 856]]},
    {"id": "right", "kind": "stain", "outline": [[1108, 487], [1371, 495], [1360, 879], [1096, 871]]},
    {"id": "crack", "kind": "crack", "outline": [[1798, 268], [1934, 1072], [1830, 1870], [1834, 1870], [1938, 1073], [1802, 268]]},
    {"id": "flaking", "kind": "flaking", "outline": [[2535, 1715], [3127, 1733], [3117, 2084], [2525, 2067]]}
  ]
}
