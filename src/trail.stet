// Remembers the nodes along some paths. Paths that begin alike share the links of that beginning.
// A path is known by its mark, which is 0 if it's empty, and else one past its last link's index.

import ./graph { Edge }

type Link { node: Size, previous: Size, path: ProofOnly<List<Edge>> }

pub type Trail { links: List<Link> }
  claim every index, link in @links {
    link.previous <= index
      and link.path.last() is some(last)
      and last.to == link.node
      and link.path == path_at(@links, link.previous) + [last]
  }

spec fn path_at(links: [Link], mark: Int) -> [Edge] {
  link = links.get(mark - 1) else return []
  link.path
}

pub spec fn Trail.has(self, mark: Int) -> Bool { 0 <= mark <= @links.size }
pub spec fn Trail.path(self, mark: Int) -> [Edge] { path_at(@links, mark) }

pub fn Trail.new() -> Trail { Trail { links: [] } }

// Adds a path that's one edge longer than the marked one, and returns its mark.
pub fn Trail.extend(edit self, mark: Size, edge: Edge) -> Size {
  proved require @has(mark)
  claim @has(result) and @path(result) == (old self).path(mark) + [edge]
  claim every other: Int {
    if (old self).has(other) { @has(other) and @path(other) == (old self).path(other) }
  }

  @links.push(Link { node: edge.to, previous: mark, path: proof_only(@path(mark) + [edge]) })
  @links.size
}

pub fn Trail.nodes(self, mark: Size) -> List<Size> {
  proved require @has(mark)
  spec path = @path(mark)
  claim result.size == path.size and every index, node in result { node == path[index].to }

  var nodes = List<Size>(), at = mark
  while at > 0 {
    invariant @has(at) and nodes.size <= path.size and @path(at) == path[..path.size - nodes.size]
    invariant every back, node in nodes { node == path[path.size - 1 - back].to }
    decreases at

    link = @links[at - 1]
    nodes.push(link.node)
    at = link.previous
  }

  nodes.reversed()
}
