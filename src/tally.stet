// Counts items in a way that can be undone exactly. A tally is cheap to copy, and then to change.

import ./count_tree { CountTree, Hashed, members_are_counted }

// An item whose count falls to 0 is dropped, so that it leaves no trace.
pub type Tally<Item: Key + Hashed + Copy + Owned> { tree: CountTree<Item> }
  claim @tree.is_valid(0)

pub Tally is Equal

pub fn Tally.new() -> Tally<Item> {
  claim every item: Item { result.count(item) == 0 }

  Tally { tree: :leaf(Map()) }
}

pub fn Tally.count(self, item: Item) -> Int {
  claim result == @tree.total(item) and result >= 0

  @tree.count(item, 0)
}

pub fn Tally.has(self, item: Item) -> Bool { @count(item) > 0 }

pub spec fn Tally.members(self) -> [Item] {
  claim every item: Item { result.count_of(item) == min(@tree.total(item), 1) }

  proof members_are_counted(@tree, 0)

  @tree.members()
}

// Returns each item once, in no particular order.
pub fn Tally.items(self) -> List<Item> {
  claim identical(result, @members())

  @tree.items()
}

pub fn Tally.add(edit self, items: [Item]) {
  claim every item: Item {
    @count(item) == (old self).count(item) + items.count_of(item)
  }

  for added in items { @tree.set(added, @count(added) + 1, 0) }
}

pub fn Tally.add_all(edit self, other: Tally<Item>) {
  claim every item: Item { @count(item) == (old self).count(item) + other.count(item) }

  items = other.items()
  for at, added in items {
    invariant every item: Item {
      @count(item)
        == (old self).count(item) + if items[..at].has(item) { other.count(item) } else { 0 }
    }

    @tree.set(added, @count(added) + other.count(added), 0)
  }
}

pub fn Tally.remove(edit self, items: [Item]) {
  proved require every item: Item { @count(item) >= items.count_of(item) }
  claim every item: Item {
    @count(item) == (old self).count(item) - items.count_of(item)
  }

  for at, removed in items {
    invariant every item: Item {
      @count(item) == (old self).count(item) - items[..at].count_of(item)
    }

    @tree.set(removed, @count(removed) - 1, 0)
  }
}

// Returns the item with the highest count. A tie goes to the one that sorts first.
pub fn Tally.commonest<Item: Key + Hashed + Copy + Owned + Ordered>(self) -> Item? {
  claim if result is some(found) {
    @has(found)
  } else {
    every item: Item { not @has(item) }
  }

  @items().min_by(item => (-@count(item), item))
}

// The same, of just the items that are among `choices`.
pub fn Tally.commonest_of<Item: Key + Hashed + Copy + Owned + Ordered>(
  self,
  choices: Set<Item>,
) -> Item? {
  claim if result is some(found) {
    @has(found) and choices.has(found) and every other in choices {
      @count(other) < @count(found) or (@count(other) == @count(found) and found <= other)
    }
  } else {
    every item in choices { not @has(item) }
  }

  @items().filter(item => choices.has(item)).min_by(item => (-@count(item), item))
}

// Whether a list has just the items that were counted, each with its count.
pub spec fn Tally.is_listed_in(self, entries: [(Item, Int)]) -> Bool {
  (every entry in entries { entry.1 == @count(entry.0) and entry.1 > 0 })
    and every item: Item { not @has(item) or entries.has((item, @count(item))) }
}

// Returns each item with its count, commonest first.
pub fn Tally.ranked<Item: Key + Hashed + Copy + Owned + Ordered>(self) -> List<(Item, Int)> {
  claim @is_listed_in(result)

  @items().map(item => (item, @count(item))).sorted_by(((item, count)) => (-count, item))
}
