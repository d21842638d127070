// A queue that grows a block at a time. A Deque moves all its items when it grows, which takes
// milliseconds for a backlog of empty messages, and so would make a cell late.

const block_size = 1024

pub type BlockQueue<T: Plain + Equal> {
  blocks: Deque<List<T>> = Deque(),
  start: Size = 0,  // The items before this have been removed.
  end: Size = 0,
  pub readonly items: ProofOnly<List<T>> = proof_only([]),
} where start <= end
  claim @items.size == @end - @start and @blocks.size == @end.ceil_div(block_size)
  claim every i, block in @blocks.items() { block.size == min(block_size, @end - i * block_size) }
  claim every at in @start..@end {
    @blocks.items()[at / block_size][at % block_size] == @items[at - @start]
  }

pub fn BlockQueue.new<T: Plain + Equal>() -> BlockQueue<T> {
  claim result.items.is_empty()

  BlockQueue {}
}

pub fn BlockQueue.count(self) -> Size {
  claim result == @items.size

  @end - @start
}

pub fn BlockQueue.first(self) -> T? {
  claim result == @items.first()

  if @start == @end { none } else { @blocks[@start / block_size][@start % block_size] }
}

pub fn BlockQueue.push(edit self, item: T) {
  claim @items == old @items + [item]

  // Blocks are freed here and not in `remove_first`, which would make some cells slower than
  // others.
  if @start >= block_size {
    @blocks.pop_front()
    @start -= block_size
    @end -= block_size
  }

  if @end % block_size == 0 { @blocks.push_back([]) }
  @blocks[@end / block_size].push(item)
  @end += 1
  @items = proof_only(@items + [item])
}

pub fn BlockQueue.remove_first(edit self, count: Size) {
  require count <= @count()
  claim @items == (old @items)[count..]

  @start += count
  @items = proof_only(@items[count..])
}
