import random

// Items in one group have the same hash, and the groups' hashes differ only in their last bits.
data Clashing { group: u8, number: Int }

Clashing is Hashed {
  fn hash(self) -> u64 { u64(@group) << 56 }
}

fn expect_model<Item: Key + Hashed + Copy + Owned>(items: [Item], seed: u64) {
  var tree: CountTree<Item> = :leaf(Map()), model = Map<Item, Int>(), rng = random.new(seed)
  for step in 0..200 {
    // The tree grows, and then shrinks.
    item = items[rng.below(items.size)]
    count = if step < 100 { rng.below(4) } else { 0 }
    tree.set(item, count, 0)
    if count == 0 { model.swap_remove(item) } else { model[item] = count }
    expect tree == tree_of(model, 0) and tree.count(item, 0) == count
  }
}

test "a tree's shape depends only on its counts, even if hashes clash" {
  seed = u64(each(0..5))
  expect_model(List.filled_by(40, n => "word {n}"), seed)
  expect_model(List.filled_by(40, n => Clashing { group: u8(n % 2), number: n }), seed)
}
