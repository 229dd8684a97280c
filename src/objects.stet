// What's known about a dense object, and how pieces that touch add up to one.
import graph

// The lowest and the highest coordinate along one axis. Both are included.
pub data Span { low: Size, high: Size }

// An object, or a piece of one. Its volume is a count of cells, and z is the slice's number.
pub data Object { volume: Int, x: Span, y: Span, z: Span, is_incomplete: Bool = false }

// Says that the items at two positions touch.
pub data Link { from: Size, to: Size }

// `owners` has, for each piece, the position in `objects` of the object that it's now part of.
pub data Merged { objects: List<Object>, owners: List<Size> }

fn Span.cover(self, other: Span) -> Span {
  Span { low: min(@low, other.low), high: max(@high, other.high) }
}

fn Object.plus(self, other: Object) -> Object {
  Object {
    volume: @volume + other.volume,
    x: @x.cover(other.x),
    y: @y.cover(other.y),
    z: @z.cover(other.z),
    is_incomplete: @is_incomplete or other.is_incomplete,
  }
}

// Makes one object of each group of pieces that are linked, directly or through others.
pub fn merge(pieces: [Object], links: [Link]) -> Merged {
  var groups = graph.UnionFind.new()
  for link in links { _ = groups.union(link.from, link.to) }

  var objects = List<Object>(), owners = List<Size>()
  for index, piece in pieces {
    // A group's root is its first piece, so any other piece finds its object already made.
    root = groups.find(index)
    if root == index {
      owners.push(objects.size)
      objects.push(piece)
    } else {
      owner = owners[root]
      owners.push(owner)
      objects[owner] = objects[owner].plus(piece)
    }
  }

  Merged { objects, owners }
}
