// Builds the bracket from a draft's games and pools, and keeps the names of its teams and stages.
import bitset { BitSet }
import graph { Graph }
import ./bracket { Bracket, Place, Slot, loser, winner }
import ./draft { Draft, Game, Mistake, Name }
import ./names { Names }
import ./phrases { Side }

pub type Kind = game | pool

// What's known of a stage, apart from who enters it.
pub data Details {
  kind: Kind,
  name: Name,
  awaited: BitSet,  // The stages of the games that have to be over before its teams are known.
}

pub data Draw {
  teams: Names,
  games: Names,
  pools: Names,
  bracket: Bracket,
  details: List<Details>,   // These are in the order of the bracket's stages.
  game_stages: List<Size>,  // These are in the order of the draft's games.
  pool_stages: List<Size>,  // These are in the order of the draft's pools.
}

// A game or a pool before the stages are put in order. Nodes are numbered as in the draft, with the
// pools after the games, and the places of a node's entrants use those numbers.
data Node { kind: Kind, name: Name, entrants: List<Slot>, pool_games: List<Size> = [] }

pub fn Draw.new(written: Draft) -> Draw {
  lookup = Lookup(written)
  nodes = lookup.nodes(written)
  order = playing_order(nodes)
  var stage_of = List.filled(nodes.size, Size(0))
  for stage, node in order { stage_of[node] = stage }

  // `deciders` has the games that settle each stage's places.
  var built = Bracket.new(), details = List<Details>(), deciders = List<BitSet>()
  for stage, index in order {
    node = nodes[index]
    var entrants = node.entrants, awaited = BitSet.new()
    for edit slot in entrants {
      :place(place) = slot else continue
      source = Place { stage: stage_of[place.stage], rank: place.rank }
      awaited.add_all(deciders[source.stage])
      slot = :place(source)
    }

    deciders.push(match node.kind {
      :game => BitSet.of([stage])
      :pool => BitSet.of(awaited.list() + node.pool_games.map(game => stage_of[game]))
    })

    built.add_stage(entrants)
    details.push(Details { kind: node.kind, name: node.name, awaited })
  }

  Draw {
    teams: lookup.teams,
    games: lookup.games,
    pools: lookup.pools,
    bracket: built,
    details,
    game_stages: stage_of[..written.games.size],
    pool_stages: stage_of[written.games.size..],
  }
}

// Returns the nodes' numbers, each after those that it depends on.
fn playing_order(nodes: [Node]) -> List<u32> {
  dependencies = Graph.of(nodes, (edit edges, node) => {
    for game in node.pool_games { edges.add(game) }
    for slot in node.entrants {
      if slot is :place(place) { edges.add(place.stage) }
    }
  })

  dependencies.reverse_toposort() catch cycle {
    titles = cycle.nodes.map(index => "{nodes[index].kind.name} {nodes[index].name.text}")
    message = "{titles[0]} depends on {(titles[1..] + [titles[0]]).join(", which depends on ")}"
    fail Mistake { line: nodes[cycle.nodes[0]].name.line, message }
  }
}

type Lookup {
  teams: Names,
  games: Names,
  pools: Names,
  pool_sizes: List<Size>,
  is_pool_game: List<Bool>,
}

fn Lookup.new(written: Draft) -> Lookup {
  Lookup {
    teams: Names("team", written.teams),
    games: Names("game", written.games.map(game => game.name)),
    pools: Names("pool", written.pools.map(pool => pool.name)),
    pool_sizes: written.pools.map(pool => pool.members.size),
    is_pool_game: written.games.map(game => game.is_pool_game()),
  }
}

fn Lookup.nodes(self, written: Draft) -> List<Node> {
  // No game of a pool's side is left out of that pool's games, unless it says so.
  claim if succeeds {
    every index, game in written.games {
      every number, pool in result[written.games.size..] {
        if share_side(result[index].entrants, pool.entrants) and not pool.pool_games.has(index) {
          @is_marked(game, number, counts: false)
        }
      }
    }
  }

  games = written.games.map(game => @node(:game, game.name, game.sides))
  var pools = written.pools.map(pool => @node(:pool, pool.name, pool.members))
  for index, game in written.games {
    invariant every earlier in 0..index {
      every number, pool in pools {
        if share_side(games[earlier].entrants, pool.entrants) and not pool.pool_games.has(earlier) {
          @is_marked(written.games[earlier], number, counts: false)
        }
      }
    }

    marked = @marked_pools(game, games[index].entrants, pools)
    spec before = pools
    for number, counts in marked {
      invariant every at, pool in pools {
        pool.entrants == before[at].entrants
          and (every listed in before[at].pool_games { pool.pool_games.has(listed) })
          and if marked.get(at) is some(true) and not _rest.has(at) { pool.pool_games.has(index) }
      }

      if counts { pools[number].pool_games.push(index) }
    }
  }

  for pool in pools { @check_teams_play(pool, games) }
  games + pools
}

spec fn share_side(one: [Slot], other: [Slot]) -> Bool {
  any slot in one { other.has(slot) }
}

spec fn Lookup.is_marked(self, game: Game, pool: Int, counts: Bool) -> Bool {
  any mark in game.marks { @pools.refers_to(mark.pool, pool) and mark.counts == counts }
}

// Returns the number of each pool that the game names, and whether the game counts toward it. It
// has to name exactly the pools of its sides, since a standing wouldn't wait for a game that was
// missed.
fn Lookup.marked_pools(self, game: Game, sides: [Slot], pools: [Node]) -> Map<Size, Bool> {
  claim if succeeds {
    every number, pool in pools {
      if share_side(sides, pool.entrants) { result.has(number) }
    }
  }

  claim if succeeds {
    every number, counts in result { @is_marked(game, number, counts) }
  }

  line = game.name.line
  var marked = Map<Size, Bool>()
  for mark in game.marks {
    number = @pools.number_of(mark.pool, line)
    pool = pools[number]
    if not sides.any(slot => pool.entrants.has(slot)) {
      fail Mistake { line, message: "neither side of this game is in pool {pool.name.text}" }
    }

    if marked.has(number) {
      fail Mistake { line, message: "this game names pool {pool.name.text} twice" }
    }

    marked[number] = mark.counts
  }

  for number, pool in pools {
    at = sides.find_where(slot => pool.entrants.has(slot)) else continue
    if not marked.has(number) { fail missing_mark(game.sides[at], pool.name.text, line) }
  }

  marked
}

fn missing_mark(side: Side, pool: Str, line: Int) -> Mistake {
  message = "pool {pool} has {side.text()}, so end this game with \", pool {pool}\" if it counts "
    + "toward that pool, or \", not pool {pool}\" if it doesn't"
  Mistake { line, message }
}

// A pool with no games that count would seem to be settled from the start. Members that come from
// earlier results needn't play, so that a pool can rank the candidates for a wild card.
fn Lookup.check_teams_play(self, pool: Node, games: [Node]) {
  for slot in pool.entrants {
    :team(team) = slot else continue
    if pool.pool_games.any(game => games[game].entrants.has(slot)) { continue }
    message = "{@teams.name_of(team)} have no game that ends with \", pool {pool.name.text}\""
    fail Mistake { line: pool.name.line, message }
  }
}

fn Lookup.node(self, kind: Kind, name: Name, sides: [Side]) -> Node {
  Node { kind, name, entrants: sides.map(side => @slot(side, name.line)) }
}

fn Lookup.slot(self, side: Side, line: Int) -> Slot {
  match side {
    :team(name) => :team(@teams.number_of(name, line))
    :winner_of(name) => :place(Place { stage: @knockout_game(name, line), rank: winner })
    :loser_of(name) => :place(Place { stage: @knockout_game(name, line), rank: loser })
    :standing(position, name) => {
      pool = @pools.number_of(name, line)
      size = @pool_sizes[pool]
      if position > size {
        fail Mistake { line, message: "pool {name} has only {size.with_noun("team")}" }
      }

      :place(Place { stage: @games.list.size + pool, rank: position - 1 })
    }
  }
}

// A pool game's result isn't independent of the pool's standings, so using both could give a clash
// results that contradict each other.
fn Lookup.knockout_game(self, name: Str, line: Int) -> Size {
  game = @games.number_of(name, line)
  if @is_pool_game[game] { fail has_no_winner(name, line) }
  game
}

pub fn has_no_winner(game: Str, line: Int) -> Mistake {
  Mistake { line, message: "{game} is a pool game, so it may have no winner or loser" }
}
