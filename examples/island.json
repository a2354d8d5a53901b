{
  "width": 28,
  "height": 18,
  "tiles": [
    [6,6,8,6,8,6,7,6,54,52,52,53,6,8,7,8,7,8,7,6,8,6,6,7,8,6,6,7],
    [7,7,6,6,54,52,52,52,48,34,33,44,52,52,53,8,7,6,7,6,6,6,6,7,6,8,6,6],
    [7,6,7,7,50,34,32,32,32,28,24,32,32,33,44,52,52,52,53,6,6,6,6,6,6,6,6,8],
    [8,6,6,54,48,30,61,63,62,1,3,1,1,24,32,32,32,33,44,52,53,8,8,6,6,6,6,8],
    [6,7,8,50,34,28,64,10,71,63,63,63,62,1,1,1,3,24,32,33,44,53,8,6,6,7,8,7],
    [6,6,6,50,30,61,70,9,11,11,9,10,71,62,3,1,2,1,2,24,33,44,52,53,6,6,6,7],
    [6,6,6,50,30,64,9,9,9,9,9,10,73,67,1,2,1,1,1,1,24,32,33,44,53,6,7,7],
    [6,6,8,50,30,66,69,72,11,73,69,68,67,1,1,1,5,3,5,1,3,3,24,33,44,53,7,7],
    [6,7,54,48,30,1,2,66,80,67,5,5,1,1,1,1,1,1,3,2,2,1,1,24,33,45,8,7],
    [7,6,50,34,28,1,3,5,1,1,1,4,1,1,21,23,23,22,1,3,2,3,1,2,25,45,6,6],
    [8,6,50,30,1,1,1,3,2,1,5,1,1,21,27,41,42,31,22,1,2,2,1,4,25,45,6,8],
    [6,6,50,30,4,1,1,2,1,3,1,2,1,25,41,47,51,42,30,5,4,2,1,3,25,45,6,6],
    [6,6,50,31,22,2,2,2,1,3,1,1,4,25,44,52,52,48,30,4,1,2,1,21,27,45,8,8],
    [6,6,51,42,31,22,1,2,1,1,2,2,1,24,32,33,12,12,31,23,23,23,23,27,41,47,7,8],
    [6,8,7,51,42,31,23,23,22,2,1,1,1,21,23,27,41,43,43,43,43,43,43,43,47,6,7,6],
    [7,6,6,6,51,43,43,42,31,23,23,23,23,27,41,43,47,8,7,6,6,6,6,7,8,6,8,6],
    [6,7,6,6,6,6,7,51,43,43,43,43,43,43,47,6,8,6,6,7,6,6,8,7,7,7,7,7],
    [6,6,6,6,8,7,7,6,6,7,6,7,7,7,8,8,6,8,6,7,6,6,7,8,8,8,7,6]
  ],
  "objects": [
    {"stamp":"house","x":14,"y":5},
    {"stamp":"house","x":17,"y":6},
    {"stamp":"house","x":8,"y":11},
    {"stamp":"tree","x":13,"y":8},
    {"stamp":"tree","x":20,"y":8},
    {"stamp":"tree","x":19,"y":5},
    {"stamp":"tree","x":6,"y":10},
    {"stamp":"tree","x":11,"y":12},
    {"stamp":"tree","x":12,"y":11},
    {"stamp":"tree","x":21,"y":9},
    {"stamp":"tree","x":7,"y":13},
    {"stamp":"pine","x":8,"y":4},
    {"stamp":"pine","x":9,"y":5},
    {"stamp":"pine","x":7,"y":5},
    {"stamp":"rock","x":11,"y":6},
    {"stamp":"rock","x":19,"y":10}
  ],
  "missing": [],
  "locked": [
    {"x":8,"y":8,"tile":80}
  ],
  "corners": [
    "wwwwwwwwwwwwwwwwwwwwwwwwwwwww",
    "wwwwwwwwwssswwwwwwwwwwwwwwwww",
    "wwwwwsssssgsssswwwwwwwwwwwwww",
    "wwwwwsggggggggssssswwwwwwwwww",
    "wwwwssgccgggggggggssswwwwwwww",
    "wwwwsggccccccgggggggsswwwwwww",
    "wwwwsgccccccccgggggggssswwwww",
    "wwwwsgcccccccggggggggggsswwww",
    "wwwwsgggccggggggggggggggsswww",
    "wwwssggggggggggggggggggggswww",
    "wwwsgggggggggggsssgggggggswww",
    "wwwsggggggggggsswssggggggswww",
    "wwwsggggggggggswwwsggggggswww",
    "wwwssgggggggggsssssgggggsswww",
    "wwwwssggggggggggssssssssswwww",
    "wwwwwssssgggggssswwwwwwwwwwww",
    "wwwwwwwwssssssswwwwwwwwwwwwww",
    "wwwwwwwwwwwwwwwwwwwwwwwwwwwww",
    "wwwwwwwwwwwwwwwwwwwwwwwwwwwww"
  ]
}
