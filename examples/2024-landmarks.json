{
  "landmarks": [
    {"name": "top left nail", "image": [120, 240], "shared": [0, 0]},
    {"name": "top right nail", "image": [4119, 160], "shared": [400, 0]},
    {"name": "bottom right nail", "image": [4179, 3159], "shared": [400, 300]},
    {"name": "bottom left nail", "image": [180, 3240], "shared": [0, 300]}
  ]
}
