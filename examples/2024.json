{
  "id": "2024",
  "date": "2024-05-20",
  "image": "panel-2024.tif",
  "treatment": "consolidation",
  "registration": {
    "landmarks": [
      {"name": "top left nail", "image": [120, 240], "shared": [0, 0]},
      {"name": "top right nail", "image": [4119, 160], "shared": [400, 0]},
      {"name": "bottom right nail", "image": [4239, 3159], "shared": [400, 300]},
      {"name": "bottom left nail", "image": [180, 3240], "shared": [0, 300]}
    ]
  },
  "regions": [
    {"id": "left", "kind": "stain", "outline": [[660, 749], [980, 743], [989, 1183], [669, 1189]]},
    {"id": "right", "kind": "stain", "outline": [[1480, 733], [1830, 726], [1839, 1186], [1489, 1193]]},
    {"id": "crack", "kind": "crack", "outline": [[2126, 400], [2346, 1396], [2266, 2398], [2272, 2397], [2352, 1396], [2132, 400]]}
  ]
}
