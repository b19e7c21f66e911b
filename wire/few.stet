// A list that needs no heap. The places after `size` aren't used.
pub type Few<T: Plain, capacity> { items: [T; capacity], pub readonly size: Size = 0 }
  where size <= capacity

pub fn Few.new<T: Plain, capacity>(take filler: T) -> Few<T, capacity> {
  Few { items: [filler; capacity] }
}

pub fn Few.list<T: Plain, capacity>(self) -> [T] { @items[..@size] }

pub fn Few.is_full<T: Plain, capacity>(self) -> Bool { @size == capacity }

pub fn Few.push<T: Plain, capacity>(edit self, take item: T) {
  require @size < capacity

  @items[@size] = item
  @size += 1
}

pub fn Few.extend<T: Plain, capacity>(edit self, items: [T]) {
  require @size + items.size <= capacity

  @items[@size..@size + items.size].copy_from(items)
  @size += items.size
}

pub fn Few.remove<T: Plain, capacity>(edit self, at: Int) {
  require 0 <= at < @size
  claim @size == old @size - 1
  claim every i in 0..@size {
    @items[i] == (old @items)[if i < at { i } else { i + 1 }]
  }

  @items.copy_items(at + 1, at, @size - at - 1)
  @size -= 1
}
