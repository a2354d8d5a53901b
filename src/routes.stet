// How a tile set gets from each terrain to a given one, such as from grass by sand to water.
import ./tile_set { Terrain, TileSet, has_join }

// A route starts with the goal and ends with its terrain, so the item at n is the one that belongs
// n corners away from the goal.
type Route = List<Terrain>

pub type Routes {
  pub readonly set: ProofOnly<TileSet>,
  pub readonly goal: Terrain,
  // A shortest route to the goal from each terrain that has one, with the nearest terrains first.
  pub readonly routes: Map<Terrain, Route>,
  // The terrains that have other routes which are just as short.
  with_choice: Set<Terrain>,
}
  claim are_routes(@set, @goal, @routes)
  claim every near, _ in @routes { has_no_shortcut(@set, @routes, near) }
  claim every from in @with_choice { @routes.has(from) }

spec fn are_routes(set: TileSet, goal: Terrain, routes: Map<Terrain, Route>) -> Bool {
  length(routes, goal) == 1 and every from, route in routes {
    route.size > 0
      and route[0] == goal
      and route[route.size - 1] == from
      and leads_outward(set, routes, route, 0)
  }
}

// Each terrain joins the next, and they're `start`, `start + 1` and so on joins from the goal.
spec fn leads_outward(
  set: TileSet,
  routes: Map<Terrain, Route>,
  way: [Terrain],
  start: Int,
) -> Bool {
  is_chain(set, way) and every at, terrain in way { length(routes, terrain) == start + at + 1 }
}

pub spec fn is_chain(set: TileSet, terrains: [Terrain]) -> Bool {
  every at in 1..terrains.size { has_join(set, terrains[at - 1], terrains[at]) }
}

// How many terrains this one's route has, or 0 if it has none.
spec fn length(routes: Map<Terrain, Route>, from: Terrain) -> Int {
  if routes.get(from) is some(route) { route.size } else { 0 }
}

spec fn has_no_shortcut(set: TileSet, routes: Map<Terrain, Route>, near: Terrain) -> Bool {
  every far, _ in set.terrains {
    if has_join(set, near, far) { 0 < length(routes, far) <= length(routes, near) + 1 }
  }
}

// Wherever a chain of joins leads from the goal, there's a route, and it's no longer than the
// chain.
pub proof fn routes_are_shortest(routes: Routes, chain: [Terrain]) {
  require chain.size > 0, chain[0] == routes.goal, is_chain(routes.set, chain)
  require every terrain in chain { routes.set.terrains.has(terrain) }
  claim 0 < length(routes.routes, chain[chain.size - 1]) <= chain.size

  if chain.size > 1 { routes_are_shortest(routes, chain[..chain.size - 1]) }
}

// The two differ only in the chains that they take, and only where there's a choice.
pub spec fn are_alternatives(a: Routes, b: Routes) -> Bool {
  identical(a.set, b.set)
    and a.goal == b.goal
    and identical(a.with_choice, b.with_choice)
    and every from: Terrain {
      length(a.routes, from) == length(b.routes, from)
        and (a.with_choice.has(from) or a.routes.get(from) == b.routes.get(from))
    }
}

// Of routes that are equally short, this takes the one through the terrain that's declared first.
pub fn Routes.to(set: TileSet, goal: Terrain) -> Routes {
  claim identical(result.set, set) and result.goal == goal

  var routes = Map<Terrain, Route>(), with_choice = Set<Terrain>(), waiting = Deque<Terrain>()
  routes[goal] = [goal]
  waiting.push_back(goal)
  while waiting.pop_front() is some(near) {
    invariant are_routes(set, goal, routes) and is_nearest_first(routes, waiting.items())
    invariant every done, _ in routes {
      waiting.items().has(done) or has_no_shortcut(set, routes, done)
    }

    for far, _ in set.terrains {
      invariant are_routes(set, goal, routes) and is_nearest_first(routes, waiting.items())
      invariant routes.has(near)
      invariant every _, route in routes { route.size <= length(routes, near) + 1 }
      invariant every next in waiting.items() { length(routes, near) <= length(routes, next) }
      invariant every done, _ in routes {
        done == near or waiting.items().has(done) or has_no_shortcut(set, routes, done)
      }

      invariant every seen, _ in set.terrains {
        _rest.has(seen) or not has_join(set, near, seen) or routes.has(seen)
      }

      if not set.joins(near, far) { continue }
      if not routes.has(far) {
        routes[far] = routes[near] + [far]
        waiting.push_back(far)
        if with_choice.has(near) { with_choice.add(far) }
      } else if routes[far].size > routes[near].size {
        with_choice.add(far)
      }
    }
  }

  Routes { set: proof_only(set), goal, routes, with_choice }
}

// The queue is in order of distance, and no route is more than one longer than any in it.
spec fn is_nearest_first(routes: Map<Terrain, Route>, queue: [Terrain]) -> Bool {
  every at, terrain in queue {
    routes.has(terrain)
      and (every earlier in 0..at { length(routes, queue[earlier]) <= length(routes, terrain) })
      and every _, route in routes { route.size <= length(routes, terrain) + 1 }
  }
}

pub fn Routes.has_choice(self, from: Terrain) -> Bool { @with_choice.has(from) }

// How many joins there are between this terrain and the goal, or none if no route leads there.
pub fn Routes.distance(self, from: Terrain) -> Int? { (try @routes.get(from)).size - 1 }

pub fn Routes.longest(self) -> Int {
  claim every from: Terrain { @depth(from) <= result }

  var longest = 0
  for _, route in @routes { longest = max(longest, route.size - 1) }
  longest
}

// The terrain on the route from `from` that's `distance` joins from the goal.
pub fn Routes.on_the_way(self, from: Terrain, distance: Int) -> Terrain {
  claim @step(from, distance) == result and @depth(result) == distance

  @routes[from][distance]
}

// For claims, these are `on_the_way` with none for no such step, and `distance` with -1 for none.
pub spec fn Routes.step(self, from: Terrain, distance: Int) -> Terrain? {
  (try @routes.get(from)).get(distance)
}

pub spec fn Routes.depth(self, from: Terrain) -> Int { length(@routes, from) - 1 }

// Two steps of a route that are at most one apart are the same terrain, or they join.
pub proof fn Routes.steps_join(self, from: Terrain, i: Int, j: Int) {
  require -1 <= i - j <= 1
  claim if @step(from, i) is some(a) and @step(from, j) is some(b) {
    a == b or has_join(@set, a, b)
  }
}

// Gives each of these terrains in turn the shortest route that leaves the fewest clashes. `clashes`
// says how many there would be if the strips were laid by some routes.
pub fn Routes.avoiding_clashes(
  self,
  set: TileSet,
  terrains: Set<Terrain>,
  clashes: fn(Routes) -> Int,
) -> Routes {
  proved require identical(set, @set)
  claim are_alternatives(self, result)
  claim identical(result, self) or is_better(result, self, clashes) == some(true)

  var best = self
  for from in terrains {
    invariant are_alternatives(self, best)

    if not @has_choice(from) { continue }
    had = clashes(best)
    if had == 0 { break }
    proposed = best.along(best.best_route(set, from, clashes))
    if clashes(proposed) < had { best = proposed }
  }

  best
}

// This is only for claims. To a proof, its result is none if either count panics.
fn is_better(a: Routes, b: Routes, clashes: fn(Routes) -> Int) -> Bool? { clashes(a) < clashes(b) }

// There can be far too many routes to try them all. But a strip only touches the ones just before
// and after it, so the best way on from a terrain is the same however the route got there. This
// finds that for each terrain, from the far end back to the goal.
fn Routes.best_route(self, set: TileSet, from: Terrain, clashes: fn(Routes) -> Int) -> Route {
  proved require identical(set, @set), @routes.has(from)
  claim @is_route(result)

  var ways_on = Map<Terrain, Route>()
  ways_on[from] = [from]
  for near in @routes.keys().reversed() {
    invariant every start, way in ways_on { @is_way_on(start, way) }

    route = @routes[near]
    options = set.terrains.filter_map((far, _) => {
      if set.joins(near, far) and @distance(far) == route.size { ways_on.get(far) } else { none }
    })

    prove every way in options {
      way.size > 0 and has_join(set, near, way[0]) and leads_outward(set, @routes, way, route.size)
    }

    prove every way in options { @is_way_on(near, [near] + way) } by { step_back(self, near, way) }
    prove every way in options { @is_route(route[..] + way) } by { join_up(self, near, way) }

    if options is [only] {
      ways_on[near] = [near] + only
    } else if options.min_by(way => clashes(@along(route[..] + way))) is some(best) {
      // In a tie that's the first option, whose terrain is declared first.
      ways_on[near] = [near] + best
    }
  }

  ways_on[@routes[from][0]]
}

spec fn Routes.is_way_on(self, start: Terrain, way: [Terrain]) -> Bool {
  way.size > 0
    and way[0] == start
    and @routes.has(start)
    and leads_outward(@set, @routes, way, length(@routes, start) - 1)
}

proof fn step_back(routes: Routes, near: Terrain, way: [Terrain]) {
  require routes.routes.has(near), way.size > 0, has_join(routes.set, near, way[0])
  require leads_outward(routes.set, routes.routes, way, length(routes.routes, near))
  claim routes.is_way_on(near, [near] + way)
}

proof fn join_up(routes: Routes, near: Terrain, way: [Terrain]) {
  require routes.routes.has(near), way.size > 0, has_join(routes.set, near, way[0])
  require leads_outward(routes.set, routes.routes, way, length(routes.routes, near))
  claim routes.is_route(routes.routes[near] + way)
}

spec fn Routes.is_route(self, way: [Terrain]) -> Bool { @is_way_on(@goal, way) }

// These routes, except that any which meets `taken` follows it from there to the goal.
fn Routes.along(self, taken: Route) -> Routes {
  proved require @is_route(taken)
  claim are_alternatives(self, result)

  var routes = @routes
  for from in @with_choice {
    invariant every other: Terrain {
      length(routes, other) == length(@routes, other)
        and (@with_choice.has(other) or routes.get(other) == @routes.get(other))
    }

    invariant every other, route in routes { @is_route(route) and route[route.size - 1] == other }

    routes[from] = @merged(@routes[from], taken)
  }

  Routes { ..self, routes }
}

fn Routes.merged(self, route: Route, taken: Route) -> Route {
  proved require @is_route(route), @is_route(taken)
  claim @is_route(result) and result.size == route.size
  claim result[result.size - 1] == route[route.size - 1]

  met = route.find_last_where(terrain => taken.has(terrain)) else panic("both have the goal")
  taken[..met] + route[met..]
}
