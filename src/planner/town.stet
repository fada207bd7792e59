// The map as a graph, for finding the shortest ways through it. Corners and blocks go by number
// here.
import graph
import /src/loops { Step }
import /src/streets { Block, Metres }

pub data Link { id: Text, street: Text, from: Size, to: Size, metres: Metres }

pub type Town {
  corner_ids: List<Text>,
  pub readonly links: List<Link>,  // in the order of the blocks that it was made from
  lengths: List<u32>,
  network: graph.Network,
}

// The walker's own corner, which has a number even if no block reaches it.
pub const home = 0

pub fn Town.new(blocks: [(Text, Block)], start: Str) -> Town {
  claim result.links.size == blocks.size
  claim every i in 0..blocks.size { result.links[i].id == blocks[i].0 }

  var numbers = Map<Text, Size>(), links = List<Link>()
  numbers[start] = home
  for (id, block) in blocks {
    from: Size = numbers.get_or_insert(block.from, numbers.size)
    to: Size = numbers.get_or_insert(block.to, numbers.size)
    links.push(Link { id, street: block.street, from, to, metres: block.metres })
  }

  network = graph.Network.undirected(
    numbers.size,
    links.map(link => (Int(link.from), Int(link.to))),
  ) else panic("every corner has a number")
  Town { corner_ids: numbers.keys(), lengths: links.map(link => u32(link.metres)), links, network }
}

pub fn Town.paths_from_home(self) -> graph.ShortestPaths {
  // allow(slow-guard): the list has one item
  @network.shortest_paths([home], @lengths)
}

// The metres between each pair of `corners`, by their positions in that list. They have to be
// distinct, and connected.
pub fn Town.distances(self, corners: [Size]) -> List<List<Int>> {
  var positions = List<Size?>.filled(@corner_ids.size, none)
  for position, corner in corners { positions[corner] = position }

  var search = graph.Search(graph.Count(@corner_ids.size)), rows = List<List<Int>>()
  for corner in corners {
    var row = List.filled(corners.size, 0), missing = corners.size

    // allow(slow-guard): the list has one item
    search.start([graph.Step { to: corner, cost: 0 }])
    while missing > 0 {
      (reached, metres) = search.next() else panic("the corners are connected")
      search.relax_out_edges(@network, @lengths, _ => 0)
      if positions[reached] is some(position) {
        row[position] = metres
        missing -= 1
      }
    }

    rows.push(row)
  }

  rows
}

// A step along a block, from the given one of its corners.
pub fn Town.step(self, link: Link, from: Size) -> Step {
  to = if from == link.from { link.to } else { link.from }
  Step {
    block: link.id,
    street: link.street,
    from: @corner_ids[from],
    to: @corner_ids[to],
    metres: link.metres,
  }
}

// The shortest way between two connected corners.
pub fn Town.way(self, from: Size, to: Size) -> List<Step> {
  claim every step in result { step.drop is none }

  if from == to { return [] }
  path = @network.shortest_path(from, to, @lengths) else panic("the corners are connected")
  List.filled_by(path.edges.size, i => @step(@links[path.edges[i]], path.nodes[i]))
}
