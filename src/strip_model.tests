// A slow, plain model of strips, which is told which chain to take. It shares no code with brush or
// routes.
import ./board { Board }
import ./grid { Area, Grid, Point }
import ./tile_set { Terrain, TileNumber }

// Terrains that each join the next, from the paint to what was there.
pub type Chain = List<Terrain>

pub type Model { board: Board, joins: Set<(Terrain, Terrain)> }

// The corners after a stroke, and the terrains that it needed strips to reach.
pub data Outcome { ground: Grid<Terrain>, reached: Set<Terrain> = Set() }

pub fn Model.new(take board: Board) -> Model {
  var joins = Set<(Terrain, Terrain)>()
  for _, tile in board.set.tiles {
    terrains = Set.of(tile.corners.list())
    if tile.weight > 0 and terrains.size == 2 {
      for a in terrains {
        for b in terrains { joins.add((a, b)) }
      }
    }
  }

  Model { board, joins }
}

// How many spots have two terrains with no direct join, and no tile to pick.
pub fn Model.clashes(self, ground: Grid<Terrain>) -> Int {
  @board.cells.area().points().count(cell => {
    terrains = Area.at(cell, 2, 2).points().map(corner => ground.at(corner))
    terrains.any(a => terrains.any(b => a != b and not @joins.has((a, b))))
      and not @board.set.tiles.any((_, tile) => {
        tile.weight > 0 and tile.corners.list()[..] == terrains[..]
      })
  })
}

// Every shortest chain from `paint` to each terrain, with those by earlier terrains first.
pub fn Model.chains(self, paint: Terrain) -> Map<Terrain, List<Chain>> {
  var chains = Map<Terrain, List<Chain>>(), longest: List<Chain> = [[paint]]
  while not longest.is_empty() {
    for chain in longest { chains.get_or_insert(chain[chain.size - 1], []).push(chain) }
    longest = longest.flat_map(chain => {
      @board.set.terrains.keys()
        .filter(next => not chains.has(next) and @joins.has((chain[chain.size - 1], next)))
        .map(next => chain + [next])
    })
  }

  chains
}

// The terrains on `taken` go by it, and all others by the terrains that are declared first.
fn Model.plan(self, paint: Terrain, taken: Chain) -> Map<Terrain, Chain> {
  var plan = Map<Terrain, Chain>()
  for terrain, chains in @chains(paint) { plan[terrain] = chains[0] }
  for index, terrain in taken { plan[terrain] = copy taken[..=index] }
  plan
}

pub fn Model.paint(self, corners: [Point], paint: Terrain, taken: Chain) -> Outcome {
  plan = @plan(paint, taken)
  pins = @board.ground.area().points().filter(corner => @board.is_pinned(corner))
  targets = corners.filter(corner => @board.ground.has(corner) and not pins.has(corner))
  var outcome = Outcome { ground: @board.ground }
  for corner in targets {
    // The paint gives way to the first of the locked corners that need the most room.
    var from = paint, needed = 0
    for pin in pins {
      chain = plan.get(@board.ground.at(pin)) else continue
      room = chain.size - 1 - max((corner.x - pin.x).abs(), (corner.y - pin.y).abs())
      if room > needed { (from, needed) = (@board.ground.at(pin), room) }
    }

    outcome.ground.put(corner, plan[from][needed])
    outcome.reached.add(from)
  }

  outcome.spread(targets, plan, fixed: pins)
  outcome
}

// The tile has to agree with the locked ones.
pub fn Model.place(self, cell: Point, number: TileNumber, taken: Chain) -> Outcome {
  @put_down(Area.at(cell, 2, 2).points(), @board.set.tiles[number].corners.list(), taken)
}

// So does the piece.
pub fn Model.paste(self, piece: Board, origin: Point, taken: Chain) -> Outcome {
  terrains = piece.ground.area().points().map(corner => piece.ground.at(corner))
  @put_down_piece(
    Area.at(origin, piece.ground.width, piece.ground.height).points(),
    terrains,
    taken,
  )
}

// And so does the box, once each row of its corners is reversed.
pub fn Model.mirror(self, box: Area, taken: Chain) -> Outcome {
  corners = Area.at(box.origin(), box.width() + 1, box.height() + 1).points()
  rows = corners.map(corner => @board.ground.at(corner))
  @put_down_piece(
    corners,
    rows.chunks(box.width() + 1).list().flat_map(row => row.reversed()),
    taken,
  )
}

// Unlike a tile, a piece or a box that changes none of its own corners gets no strips.
fn Model.put_down_piece(self, corners: [Point], terrains: [Terrain], taken: Chain) -> Outcome {
  if corners.map(corner => @board.ground.at(corner)) == terrains {
    return Outcome { ground: @board.ground }
  }

  @put_down(corners, terrains, taken)
}

fn Model.put_down(self, corners: [Point], terrains: [Terrain], taken: Chain) -> Outcome {
  pins = @board.ground.area().points().filter(corner => @board.is_pinned(corner))
  var outcome = Outcome { ground: @board.ground }
  for index, corner in corners { outcome.ground.put(corner, terrains[index]) }
  for index, corner in corners {
    outcome.spread([corner], @plan(terrains[index], taken), fixed: pins + corners)
  }

  outcome
}

// While a corner is too many joins from the paint for the stroke or strip beside it, moves it along
// its chain by one join.
fn Outcome.spread(edit self, sources: [Point], plan: Map<Terrain, Chain>, fixed: [Point]) {
  before = @ground
  var changed = copy sources
  while changed.pop() is some(corner) {
    for neighbor in Area.at(corner, 1, 1).grown(1).within(@ground.area()).points() {
      if fixed.has(neighbor) or not plan.has(before.at(neighbor)) { continue }
      while plan[@ground.at(neighbor)].size > plan[@ground.at(corner)].size + 1 {
        @ground.put(neighbor, plan[before.at(neighbor)][plan[@ground.at(neighbor)].size - 2])
        @reached.add(before.at(neighbor))
        changed.push(neighbor)
      }
    }
  }

  @ground.seal()
}
