// Counts items in a tree whose copies share their nodes. So changing one count copies only the path
// to it, however many copies of the tree are still in use.

import xxh

// A node is a leaf just if it has at most this many items, or their hashes have no bits left. So a
// tree's shape doesn't depend on its history, and `==` compares the counts.
const max_leaf_size = 8
const hash_bits = 64

pub trait Hashed { hash(self) -> u64 }

pub Text is Hashed {
  fn hash(self) -> u64 { xxh.xxh64(self) }
}

pub type CountTree<Item: Key + Hashed + Copy + Owned> =
  | leaf(Map<Item, Int>)
  | fork(Frozen<CountTree<Item>>, Frozen<CountTree<Item>>)

fn goes_left<Item: Hashed>(item: Item, depth: Int) -> Bool {
  0 <= depth < hash_bits and ((item.hash() >> depth) & 1) == 0
}

// Whether each item is where its hash leads, in a tree that has `depth` forks above it.
pub spec fn CountTree.is_valid(self, depth: Int) -> Bool {
  match self {
    :leaf(counts) => every _, count in counts { count > 0 }
    :fork(left, right) => 0 <= depth < hash_bits
      and left.is_valid(depth + 1)
      and right.is_valid(depth + 1)
      and every item: Item {
        if goes_left(item, depth) { right.total(item) == 0 } else { left.total(item) == 0 }
      }
  }
}

// An item's count, wherever it is in the tree.
pub spec fn CountTree.total(self, item: Item) -> Int {
  match self {
    :leaf(counts) => counts.get(item) else 0
    :fork(left, right) => left.total(item) + right.total(item)
  }
}

pub spec fn CountTree.members(self) -> [Item] {
  match self {
    :leaf(counts) => counts.keys()
    :fork(left, right) => left.members() + right.members()
  }
}

pub proof fn members_are_counted<Item: Key + Hashed + Copy + Owned>(
  tree: CountTree<Item>,
  depth: Int,
) {
  require tree.is_valid(depth)
  claim every item: Item {
    tree.total(item) >= 0 and tree.members().count_of(item) == min(tree.total(item), 1)
  }

  if tree is :fork(left, right) {
    members_are_counted(left.value, depth + 1)
    members_are_counted(right.value, depth + 1)
  }
}

pub fn CountTree.count(self, item: Item, depth: Int) -> Int {
  proved require @is_valid(depth)
  claim result == @total(item) and result >= 0

  match self {
    :leaf(counts) => counts.get(item) else 0
    :fork(left, _) if goes_left(item, depth) => left.count(item, depth + 1)
    :fork(_, right) => right.count(item, depth + 1)
  }
}

fn tree_of<Item: Key + Hashed + Copy + Owned>(
  take counts: Map<Item, Int>,
  depth: Size,
) -> CountTree<Item> {
  proved require every _, count in counts { count > 0 }
  claim terminates
  claim result.is_valid(depth)
  claim every item: Item { result.total(item) == ((old counts).get(item) else 0) }

  if counts.size <= max_leaf_size or depth >= hash_bits { return :leaf(counts) }
  var left = copy counts, right = counts
  left.retain((item, _) => goes_left(item, depth))
  right.retain((item, _) => not goes_left(item, depth))

  // allow(deep-input): there's at most one level for each bit of a hash
  :fork(Frozen.of(tree_of(left, depth + 1)), Frozen.of(tree_of(right, depth + 1)))
}

// An item whose count is set to 0 is dropped, so that it leaves no trace.
pub fn CountTree.set(edit self, item: Item, count: Int, depth: Size) {
  proved require @is_valid(depth) and count >= 0
  claim @is_valid(depth)
  claim every other: Item {
    @total(other) == if other == item { count } else { (old self).total(other) }
  }

  match edit self {
    :leaf(counts) => {
      if count == 0 { counts.swap_remove(item) } else { counts[item] = count }
      if counts.size > max_leaf_size { self = tree_of(replace(edit counts, Map()), depth) }
    }
    :fork(left, right) => {
      if goes_left(item, depth) {
        left.edit_value(node => node.set(item, count, depth + 1))
      } else {
        right.edit_value(node => node.set(item, count, depth + 1))
      }

      if left is :leaf(one) and right is :leaf(other) and one.size + other.size <= max_leaf_size {
        self = :leaf(merged(one, other))
      }
    }
  }
}

fn merged<Item: Key + Copy + Owned>(one: Map<Item, Int>, other: Map<Item, Int>) -> Map<Item, Int> {
  claim every item: Item { result.get(item) == (other.get(item) else one.get(item)) }

  var both = copy one
  for item, count in other { both[item] = count }
  both
}

// Returns each item once, in no particular order.
pub fn CountTree.items(self) -> List<Item> {
  claim identical(result, @members())

  match self {
    :leaf(counts) => counts.keys()
    :fork(left, right) => left.items() + right.items()
  }
}
