// A model of singly linked lists that share no item, for proofs. None of it is compiled.
//
// Lists and items are numbers, and the item 0 ends a list.

// A number for each key, which is 0 until it's set.
spec data Numbers { values: List<Int> = [] }

spec fn Numbers.at(self, key: Int) -> Int {
  opaque

  @values.get(key) else 0
}

spec fn Numbers.set(self, key: u32, value: Int) -> Numbers {
  opaque

  claim every other: u32 {
    result.at(other) == if other == key { value } else { @at(other) }
  }

  padded = @values + List.filled(max(key + 1 - @values.size, 0), 0)
  Numbers { values: padded.with_item_at(key, value) }
}

pub spec type Chains {
  fronts: Numbers = Numbers {},
  // An item keeps its link when it's taken off its list.
  nexts: Numbers = Numbers {},
  owners: Numbers = Numbers {},
  // An item's rank counts from 1 at the end of its list, and is 0 if it's in none.
  ranks: Numbers = Numbers {},
  // How many changes have been made, and how many had been when each item was last taken off.
  clock: Int = 0,
  drops: Numbers = Numbers {},
}
  // The first case follows from the second, but lets Stet see that the type has a value.
  claim @clock == 0 and (@fronts.values + @nexts.values + @ranks.values + @drops.values).is_empty()
    or @is_sound()

internal const no_list = -1

spec fn Chains.is_sound(self) -> Bool {
  opaque

  @ranks.at(0) == 0
    and @clock >= 0
    and (every item: u32 { @ranks.at(item) <= @clock and 0 <= @drops.at(item) <= @clock })
    and (every item: u32 { @ranks.at(item) != 0 or @leads_on(item) })
    and (every list: u32 { @is_item_or_end(@fronts.at(list), list) })
    and (every item: u32 { @ranks.at(item) == 0 or @is_linked(item) })
    and every a: u32 {
      every b: u32 {
        if @ranks.at(a) == @ranks.at(b) and @owners.at(a) == @owners.at(b) {
          a == b or @ranks.at(a) == 0
        }
      }
    }
}

proof fn is_always_sound(chains: Chains) { claim chains.is_sound() }

spec fn Chains.is_item_or_end(self, item: Int, list: Int) -> Bool {
  item == 0 or 0 < item <= u32.max_value() and @ranks.at(item) > 0 and @owners.at(item) == list
}

spec fn Chains.is_linked(self, item: Int) -> Bool {
  (list, next) = (@owners.at(item), @nexts.at(item))
  0 <= list <= u32.max_value()
    and 0 < @ranks.at(item) <= @ranks.at(@fronts.at(list))
    and @is_item_or_end(next, list)
    and @ranks.at(next) == @ranks.at(item) - 1
}

// An item that's in no list leads to one that is, or that was taken off later.
spec fn Chains.leads_on(self, item: Int) -> Bool {
  next = @nexts.at(item)
  next == 0
    or 0 < next <= u32.max_value() and (@ranks.at(next) > 0 or @drops.at(next) > @drops.at(item))
}

internal spec fn Chains.front(self, list: u32) -> Int { @fronts.at(list) }

internal spec fn Chains.next(self, item: u32) -> Int { @nexts.at(item) }

// This gets smaller with each link that's followed, even from an item that's in no list.
internal spec fn Chains.distance(self, item: u32) -> Int {
  opaque

  claim result >= 0

  proof is_always_sound(self)

  if item == 0 or @ranks.at(item) > 0 { @ranks.at(item) } else { 2 * @clock + 1 - @drops.at(item) }
}

// The list that has an item, or `no_list`.
internal spec fn Chains.owner(self, item: u32) -> Int {
  opaque

  if @ranks.at(item) == 0 { no_list } else { @owners.at(item) }
}

internal spec fn Chains.length(self, list: u32) -> Int {
  opaque

  claim result >= 0

  proof is_always_sound(self)

  @ranks.at(@fronts.at(list))
}

pub spec fn Chains.new() -> Chains {
  opaque

  claim every list: u32 { result.front(list) == 0 }
  claim every item: u32 { result.owner(item) == no_list and result.next(item) == 0 }

  Chains {}
}

// Puts an item at the front of a list.
internal spec fn Chains.pushed(self, list: u32, item: u32) -> Chains {
  opaque

  require item != 0, @owner(item) == no_list
  claim result.front(list) == item and result.next(item) == @front(list)
  claim result.owner(item) == list
  claim every other: u32 { other == list or result.front(other) == @front(other) }
  claim every other: u32 { other == list or result.length(other) == @length(other) }
  claim every other: u32 { other == item or result.next(other) == @next(other) }
  claim every other: u32 { other == item or result.owner(other) == @owner(other) }

  proof is_always_sound(self)

  Chains {
    ..self,
    clock: @clock + 1,
    fronts: @fronts.set(list, item),
    nexts: @nexts.set(item, @front(list)),
    owners: @owners.set(item, list),
    ranks: @ranks.set(item, @ranks.at(@front(list)) + 1),
  }
}

// Takes the item off the front of a list.
internal spec fn Chains.popped(self, list: u32, item: u32) -> Chains {
  opaque

  require item != 0, @front(list) == item
  claim @owner(item) == list and result.owner(item) == no_list
  claim result.front(list) == @next(item) and result.length(list) == @length(list) - 1
  claim every other: u32 { other == list or result.front(other) == @front(other) }
  claim every other: u32 { result.next(other) == @next(other) }
  claim every other: u32 { other == item or result.owner(other) == @owner(other) }

  proof is_always_sound(self)

  Chains {
    ..self,
    fronts: @fronts.set(list, @next(item)),
    ranks: @ranks.set(item, 0),
    clock: @clock + 1,
    drops: @drops.set(item, @clock + 1),
  }
}

// A list has items exactly when it has a front.
internal proof fn front_is_first(chains: Chains, list: u32) {
  claim if chains.front(list) == 0 {
    every item: u32 { chains.owner(item) != list }
  } else {
    0 < chains.front(list) <= u32.max_value() and chains.owner(u32(chains.front(list))) == list
  }
}

// Following a list stays in it, and comes to an end.
internal proof fn next_is_later(chains: Chains, item: u32) {
  require item != 0
  claim 0 <= chains.next(item) <= u32.max_value()
  claim chains.distance(u32(chains.next(item))) < chains.distance(item)
  claim if chains.owner(item) != no_list and chains.next(item) != 0 {
    chains.owner(u32(chains.next(item))) == chains.owner(item)
  }
}
