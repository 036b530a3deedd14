// The memory that a kernel's tasks share. It remembers which words were written, so that two
// machines can be compared exactly at each log position without reading all of both.
must not panic

pub const memory_words = 1 << 16

pub type Address = Int where 0 <= it < memory_words
pub data Write { address: Address, value: Int }

pub type Memory {
  pub readonly words: List<Int>,
  is_written: List<Bool>,
  pub readonly written: List<Address>,
} where words.size == memory_words and is_written.size == memory_words
  claim every address in 0..memory_words {
    if @is_written[address] { @written.has(address) }
  }

pub fn Memory.new() -> Memory {
  Memory {
    words: List.filled(memory_words, 0),
    is_written: List.filled(memory_words, false),
    written: [],
  }
}

pub fn Memory.store(edit self, address: Address, value: Int) {
  claim @words[address] == value
  claim @accounts_for_changes_since(old self)

  if not @is_written[address] {
    @written.push(address)
    @is_written[address] = true
  }

  @words[address] = value
}

pub fn Memory.nonzero_words(self) -> Size { @words.count(word => word != 0) }

// Whether `written` still lists what it did earlier, and also each word that has changed since.
pub spec fn Memory.accounts_for_changes_since(self, earlier: Memory) -> Bool {
  every address in 0..memory_words {
    if earlier.written.has(address) or @words[address] != earlier.words[address] {
      @written.has(address)
    }
  }
}

// Returns the current value of each word that was written since the last call.
pub fn Memory.take_writes(edit self) -> List<Write> {
  claim @words == old @words
  claim result == (old @written).map(address => Write { address, value: @words[address] })

  writes = @written.map(address => Write { address, value: @words[address] })
  for address in @written { @is_written[address] = false }
  @written.clear()
  writes
}
