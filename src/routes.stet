// How a tile set gets from each terrain to a given one, such as from grass by sand to water.
import ./tile_set { Terrain, TileSet }

// A route starts with the goal and ends with its terrain, so the item at n is the one that belongs
// n corners away from the goal.
type Route = List<Terrain>

pub type Routes {
  // A shortest route to the goal from each terrain that has one, with the nearest terrains first.
  routes: Map<Terrain, Route>,
  // The terrains that have other routes which are just as short.
  with_choice: Set<Terrain>,
}

// Of routes that are equally short, this takes the one through the terrain that's declared first.
pub fn Routes.to(set: TileSet, goal: Terrain) -> Routes {
  var routes = Map<Terrain, Route>(), with_choice = Set<Terrain>(), waiting = Deque<Terrain>()
  routes[goal] = [goal]
  waiting.push_back(goal)
  while waiting.pop_front() is some(near) {
    for far, _ in set.terrains {
      if not set.joins(near, far) { continue }
      if not routes.has(far) {
        routes[far] = routes[near] + [far]
        waiting.push_back(far)
        if with_choice.has(near) { with_choice.add(far) }
      } else if routes[far].size > routes[near].size {
        with_choice.add(far)
      }
    }
  }

  Routes { routes, with_choice }
}

pub fn Routes.has_choice(self, from: Terrain) -> Bool { @with_choice.has(from) }

// How many joins there are between this terrain and the goal, or none if no route leads there.
pub fn Routes.distance(self, from: Terrain) -> Int? { (try @routes.get(from)).size - 1 }

pub fn Routes.longest(self) -> Int {
  var longest = 0
  for _, route in @routes { longest = max(longest, route.size - 1) }
  longest
}

// The terrain on the route from `from` that's `distance` joins from the goal.
pub fn Routes.on_the_way(self, from: Terrain, distance: Int) -> Terrain { @routes[from][distance] }

// Gives each of these terrains in turn the shortest route that leaves the fewest clashes. `clashes`
// says how many there would be if the strips were laid by some routes.
pub fn Routes.avoiding_clashes(
  self,
  set: TileSet,
  terrains: Set<Terrain>,
  clashes: fn(Routes) -> Int,
) -> Routes {
  claim clashes(result) <= clashes(self)

  var best = self
  for from in terrains {
    if not @has_choice(from) { continue }
    had = clashes(best)
    if had == 0 { break }
    proposed = best.along(best.best_route(set, from, clashes))
    if clashes(proposed) < had { best = proposed }
  }

  best
}

// There can be far too many routes to try them all. But a strip only touches the ones just before
// and after it, so the best way on from a terrain is the same however the route got there. This
// finds that for each terrain, from the far end back to the goal.
fn Routes.best_route(self, set: TileSet, from: Terrain, clashes: fn(Routes) -> Int) -> Route {
  var ways_on = Map<Terrain, Route>()
  ways_on[from] = [from]
  for near in @routes.keys().reversed() {
    route = @routes[near]
    options = set.terrains.filter_map((far, _) => {
      if set.joins(near, far) and @distance(far) == route.size { ways_on.get(far) } else { none }
    })

    if options is [only] {
      ways_on[near] = [near] + only
    } else if options.min_by(way => clashes(@along(route[..] + way))) is some(best) {
      // In a tie that's the first option, whose terrain is declared first.
      ways_on[near] = [near] + best
    }
  }

  ways_on[@routes[from][0]]
}

// These routes, except that any which meets `taken` follows it from there to the goal.
fn Routes.along(self, taken: Route) -> Routes {
  var routes = @routes
  for _, edit route in routes {
    met = route.find_last_where(terrain => taken.has(terrain)) else panic("both have the goal")
    route = taken[..met] + route[met..]
  }

  Routes { ..self, routes }
}
