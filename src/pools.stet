// Keeps many blocks' packed columns in one list, since lists of their own would take more memory.
import ./columns { Word }
import ./points { Block }

// This many words take just under 256 KB, a size of list that wastes next to no memory.
const pool_size = 4090

// Moves new blocks' packed columns into pools.
pub fn pool_columns(edit blocks: [Block]) {
  claim every i, block in blocks { block.size() == (old blocks)[i].size() }

  var first = 0, words = 0
  for index in 0..blocks.size {
    if words + word_count(blocks[index]) > pool_size {
      make_pool(edit blocks[first..index], words)
      (first, words) = (index, 0)
    }

    words += word_count(blocks[index])
  }

  make_pool(edit blocks[first..], words)
}

fn word_count(block: Block) -> Int {
  block.xs.words().size + block.ys.words().size + block.zs.words().size
}

fn make_pool(edit blocks: [Block], size: Size) {
  claim every i, block in blocks { block.size() == (old blocks)[i].size() }

  var words = List<Word>()
  words.reserve_exact(size)
  for block in blocks {
    words.extend(block.xs.words())
    words.extend(block.ys.words())
    words.extend(block.zs.words())
  }

  pool = Frozen.of(words)
  var start: Size = 0
  for edit block in blocks { block.share(pool, edit start) }
}
