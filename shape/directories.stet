// Maps from names to mentions, which are cheap to keep and to combine.
//
// Each query sees most of what another does, and a subquery's * passes on all of it. Copying those
// maps would take quadratic time, so they're binary tries that share their nodes and never change.
// A name's path is the bits of its word, and then those of its spelling.
//
// Some merges can share nothing, so the long ones have an allowance that grows with the statement.

import ./names { Name }

// The number of a node, counting from 1. At the end of a path, it's that of a leaf instead.
pub type Directory = Int where it >= 0

pub const empty: Directory = 0

type Bits = Int where 0 <= it <= 63
type Side = Int where 0 <= it <= 1
type Node = [Directory; 2]

// Two directories whose names may overlap for this many more levels.
data Overlap { first: Directory, second: Directory, levels: Size }

// The node that will stand for an overlap, and where it's to go.
data Draft { overlap: Overlap, node: Node = [empty, empty], parent: Size = 0, side: Side = 0 }

pub type Directories {
  pub readonly mention_count: Size,
  word_bits: Bits,
  spelling_bits: Bits,
  nodes: List<Node> = [],
  leaves: List<Size> = [],
  combined: Map<Overlap, Directory> = Map(),  // The results that took long to find.
  allowance: Size,  // How many of those there may be. README.md gives this bound.
}
  claim every mention in @leaves { mention < @mention_count }

// Takes the name of each mention.
pub fn Directories.new(names: [Name]) -> Directories {
  var words: Size = 0, spellings: Size = 0
  for name in names {
    words = max(words, name.word)
    spellings = max(spellings, name.spelling)
  }

  Directories {
    mention_count: names.size,
    word_bits: words.bit_width(),
    spelling_bits: spellings.bit_width(),
    allowance: 1_000_000 + 2 * names.size,
  }
}

// Once this is true, merging does nothing, and no directory can be relied on.
pub fn Directories.is_exhausted(self) -> Bool { @combined.size > @allowance }

pub fn Directories.single(edit self, name: Name, mention: Size) -> Directory {
  require mention < @mention_count

  @leaves.push(mention)
  var directory: Directory = @leaves.size
  for bit in 0..@spelling_bits {
    directory = @parent_of(directory, side_of(name.spelling, bit))
  }

  for bit in 0..@word_bits { directory = @parent_of(directory, side_of(name.word, bit)) }
  directory
}

// Returns the mention that's spelled like the name, or else the lowest spelling of its word.
pub fn Directories.find(self, directory: Directory, name: Name) -> Size? {
  claim (result else -1) < @mention_count

  var spellings = directory
  for bit in reverse 0..@word_bits { spellings = @child(spellings, side_of(name.word, bit)) }

  var exact = spellings, lowest = spellings
  for bit in reverse 0..@spelling_bits {
    exact = @child(exact, side_of(name.spelling, bit))
    lowest = @child(lowest, if @child(lowest, 0) == empty { 1 } else { 0 })
  }

  @leaves.get((if exact == empty { lowest } else { exact }) - 1)
}

// Returns the names of both. Where they have one spelling, the first wins.
pub fn Directories.merged(edit self, first: Directory, second: Directory) -> Directory {
  @combine(Overlap { first, second, levels: @word_bits + @spelling_bits })
}

// The same, but a name in the first hides each spelling of its word in the second.
pub fn Directories.layered(edit self, first: Directory, second: Directory) -> Directory {
  @combine(Overlap { first, second, levels: @word_bits })
}

fn side_of(number: Size, bit: Bits) -> Side { (number >> bit) & 1 }

fn Directories.node(self, directory: Directory) -> Node {
  @nodes.get(directory - 1) else [empty, empty]
}

fn Directories.child(self, directory: Directory, side: Side) -> Directory { @node(directory)[side] }

fn Directories.add(edit self, node: Node) -> Directory {
  @nodes.push(node)
  @nodes.size
}

fn Directories.parent_of(edit self, child: Directory, side: Side) -> Directory {
  @add(if side == 0 { [child, empty] } else { [empty, child] })
}

fn Directories.known_result(self, overlap: Overlap) -> Directory? {
  if overlap.first == empty { return overlap.second }
  if overlap.second == empty or overlap.second == overlap.first or overlap.levels == 0 {
    return overlap.first
  }

  @combined.get(overlap)
}

// Goes down a level at a time to find the nodes that differ, and then builds them from the bottom.
fn Directories.combine(edit self, overlap: Overlap) -> Directory {
  if @known_result(overlap) is some(known) { return known }
  if @is_exhausted() { return empty }

  var drafts: List<Draft> = [Draft { overlap }], level_start: Size = 0
  for levels in reverse 0..overlap.levels {
    invariant every draft in drafts { draft.parent < drafts.size }

    level_end = drafts.size
    for parent in level_start..level_end {
      above = drafts[parent].overlap
      for side in 0..2 {
        below = Overlap {
          first: @child(above.first, side),
          second: @child(above.second, side),
          levels,
        }

        match @known_result(below) {
          some(known) => drafts[parent].node[side] = known
          none => drafts.push(Draft { overlap: below, parent, side })
        }
      }
    }

    level_start = level_end
  }

  var built = empty
  for at in reverse 0..drafts.size {
    draft = drafts[at]
    same = [draft.overlap.first, draft.overlap.second].first_where(
      earlier => @node(earlier) == draft.node
    )
    built = same else @add(draft.node)
    drafts[draft.parent].node[draft.side] = built
    if drafts.size > 2 * overlap.levels { @combined[draft.overlap] = built }
  }

  built
}
