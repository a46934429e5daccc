// Vector clocks that share what they have in common. A clock has an entry for each thread, but it
// usually differs from an earlier clock in very few. So each is a tree, which only has nodes of its
// own on the way to those.

// The position of a tree's root, counting from 1.
pub type Clock = Size

// This has 0 for every thread.
pub const blank: Clock = 0

// A node has thread 0's entry. Threads 1, 3 and 5 are threads 0, 1 and 2 of `odd`, and threads 2, 4
// and 6 are those of `even`.
data Node { entry: Size, odd: Clock, even: Clock }

pub type Clocks { nodes: List<Node> = [] }
  claim every at, node in @nodes { node.odd <= at and node.even <= at }

pub fn Clocks.new() -> Clocks { Clocks {} }

pub fn Clocks.has(self, clock: Clock) -> Bool { clock <= @nodes.size }

pub spec fn Clocks.at(self, clock: Int, thread: Int) -> Int {
  claim result >= 0

  node = @nodes.get(clock - 1) else return 0
  if thread <= 0 { return node.entry }
  @at(if thread % 2 == 1 { node.odd } else { node.even }, (thread - 1) / 2)
}

// Every clock that there was is still there, with the same entries.
pub spec fn Clocks.keeps(self, before: Clocks) -> Bool {
  @nodes.size >= before.nodes.size and every clock in 0..=before.nodes.size {
    every thread: Size { @at(clock, thread) == before.at(clock, thread) }
  }
}

pub fn Clocks.entry(self, clock: Clock, thread: Size) -> Size {
  require @has(clock)
  claim result == @at(clock, thread)

  var tree = clock, position = thread
  while tree != blank {
    decreases tree

    node = @nodes[tree - 1]
    if position == 0 { return node.entry }
    tree = if position % 2 == 1 { node.odd } else { node.even }
    position = (position - 1) / 2
  }

  0
}

// Returns a clock that differs from `clock` only in this thread's entry.
pub fn Clocks.with_entry(edit self, clock: Clock, thread: Size, entry: Size) -> Clock {
  require @has(clock)
  claim @has(result) and @keeps(old self)
  claim every other: Size {
    @at(result, other) == if other == thread { entry } else { (old self).at(clock, other) }
  }

  var node = @root(clock)
  if thread == 0 {
    node.entry = entry
  } else if thread % 2 == 1 {
    node.odd = @with_entry(node.odd, (thread - 1) / 2, entry)
  } else {
    node.even = @with_entry(node.even, (thread - 1) / 2, entry)
  }

  @add(node)
}

pub fn Clocks.merged(edit self, a: Clock, b: Clock) -> Clock {
  require @has(a), @has(b)
  claim @has(result) and @keeps(old self)
  claim every thread: Size {
    @at(result, thread) == max((old self).at(a, thread), (old self).at(b, thread))
  }

  if a == b or a == blank { return b }
  if b == blank { return a }
  (left, right) = (@root(a), @root(b))
  odd = @merged(left.odd, right.odd)
  even = @merged(left.even, right.even)
  node = Node { entry: max(left.entry, right.entry), odd, even }

  // A copy would cost memory, and hide from later merges that they can skip this part.
  if node == right { b } else if node == left { a } else { @add(node) }
}

fn Clocks.root(self, clock: Clock) -> Node {
  require @has(clock)

  if clock == blank { Node { entry: 0, odd: blank, even: blank } } else { @nodes[clock - 1] }
}

fn Clocks.add(edit self, node: Node) -> Clock {
  require @has(node.odd), @has(node.even)
  claim @nodes == old @nodes + [node] and result == @nodes.size and @keeps(old self)

  @nodes.push(node)
  @nodes.size
}
