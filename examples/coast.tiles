# A tile set to start from. README.md describes the format.
size 4x2

terrain g grass #8fce62 on #4f9440
terrain w water #8cc4f0 on #2c68ad
terrain c cliff #c3dd8c on #7fae55
terrain s sand #b99a58 on #e2cd8f

# These match the ground, for rounding off corners with block characters.
color g #4f9440
color w #2c68ad
color s #e2cd8f

color f #fff3a0
color p #ffc2e0
color o #d8efff
color l #3d5c2c
color k #4d3a2a on #8a6d4f

# Plain ground. Tiles with the same corners are variants, picked by their weights.
tile 1 gg/gg weight 10
  |    |
  |    |
tile 2 gg/gg weight 4
  | "  |
  |    |
tile 3 gg/gg weight 3
  |    |
  | .v |
tile 4 gg/gg
  |  * | ..f.
  |,   |
tile 5 gg/gg
  |   '|
  | *  | .p..
tile 6 ww/ww weight 5
  |    |
  |    |
tile 7 ww/ww weight 2
  |~~  |
  |    |
tile 8 ww/ww weight 2
  |    |
  |  ~ |
tile 9 cc/cc weight 4
  |    |
  |    |
tile 10 cc/cc weight 2
  | '  |
  |   .|
tile 11 cc/cc
  |    |
  | ^^ |
tile 12 ss/ss weight 3
  |    |
  |    |
tile 13 ss/ss weight 2
  | .  |
  |   .|
tile 14 ss/ss
  |  : |
  |    |

# Grass and sand.
tile 21 gg/gs
  |    |
  |  ▛▘| ..gg
tile 22 gg/sg
  |    |
  |▝▜  | gg..
tile 23 gg/ss
  | ,  |
  |  . |
tile 24 gs/gg
  |  ▙▖| ..gg
  |    |
tile 25 gs/gs
  |    |
  |    |
tile 26 gs/sg
  |  ▙▖| ..gg
  |▝▜  | gg..
tile 27 gs/ss
  |▗▟  | ss..
  |    |
tile 28 sg/gg
  |▗▟  | gg..
  |    |
tile 29 sg/gs
  |▗▟  | gg..
  |  ▛▘| ..gg
tile 30 sg/sg
  |    |
  |    |
tile 31 sg/ss
  |  ▙▖| ..ss
  |    |
tile 32 ss/gg
  |  . |
  | '  |
tile 33 ss/gs
  |    |
  |▝▜  | ss..
tile 34 ss/sg
  |    |
  |  ▛▘| ..ss

# Sand and water. No tile joins grass to water, so the editor puts sand between them.
tile 41 ss/sw
  |    |
  |  ▛▘| ..ss
tile 42 ss/ws
  |    |
  |▝▜  | ss..
tile 43 ss/ww
  |  . |
  |~ ~ | o.o.
tile 44 sw/ss
  |  ▙▖| ..ss
  |    |
tile 45 sw/sw
  |  ) | ..o.
  |    |
tile 46 sw/ws
  |  ▙▖| ..ss
  |▝▜  | ss..
tile 47 sw/ww
  |▗▟  | ww..
  |    |
tile 48 ws/ss
  |▗▟  | ss..
  |    |
tile 49 ws/sw
  |▗▟  | ss..
  |  ▛▘| ..ss
tile 50 ws/ws
  | (  | .o..
  |    |
tile 51 ws/ww
  |  ▙▖| ..ww
  |    |
tile 52 ww/ss
  |~ ~ | o.o.
  |  . |
tile 53 ww/sw
  |    |
  |▝▜  | ww..
tile 54 ww/ws
  |    |
  |  ▛▘| ..ww

# Cliffs, whose faces look south. The two diagonals, cg/gc and gc/cg, are left out so that you
# can see what a missing tile looks like.
tile 61 gg/gc
  |  ▁▁| ..ll
  |  ▏ | ..l.
tile 62 gg/cg
  |▁▁  | ll..
  | ▕  | .l..
tile 63 gg/cc
  |▁▁▁▁| llll
  |    |
tile 64 gc/gc
  |  ▏ | ..l.
  |  ▏ | ..l.
tile 65 cg/cg
  | ▕  | .l..
  | ▕  | .l..
tile 66 gc/gg
  |  ▏ | ..l.
  |  \│| ..kk
tile 67 cg/gg
  | ▕  | .l..
  |│/  | kk..
tile 68 cc/gg weight 2
  |    |
  |│╵│╷| kkkk
tile 69 cc/gg
  |    |
  |╷│/│| kkkk
tile 70 gc/cc
  |▁▁▏ | lll.
  |    |
tile 71 cg/cc
  | ▕▁▁| .lll
  |    |
tile 72 cc/gc
  |    |
  |│╷▏ | kkl.
tile 73 cc/cg
  |    |
  | ▕╷│| .lkk

# Steps up a cliff. A weight of 0 keeps them from being picked, so place them by hand.
tile 80 cc/gg weight 0
  |    |
  |│≡≡│| kkkk

# Stamps can be any size. A space with no color shows the ground.
color t #1c5a2a
color T #5fb350 on #1c5a2a
color b #5a3c22
color r #b5432f
color R #7e2a1c on #b5432f
color h #3a5f8a on #f0e6d0
color d #5a3c22 on #f0e6d0
color x #777b80

stamp tree
  |▟♣♣▙| tTTt
  | ▐▌ | .bb.
stamp pine
  | ▗▖ | .tt.
  |▗██▖| tttt
  |▟^^▙| tTTt
  | ▐▌ | .bb.
stamp house
  | ▄▄▄▄█▄ | .rrrrxr.
  |▟//////▙| rRRRRRRr
  | ▪ ▄▄ ▪ | .hddddh.
  |   ██   | .dddddd.
stamp rock
  |    |
  |▗█▙▖| xxxx
