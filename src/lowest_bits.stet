// What proofs need to know of a loop that takes a word's set bits in turn.
pub proof fn take_one(word: u64) {
  claim (word == 0) == (word.trailing_zeros() == 64) and (word != 0 or word.count_ones() == 0)
  claim word == 0 or has_bit(word, word.trailing_zeros())
  claim every k in 0..word.trailing_zeros() { not has_bit(word, k) }
  claim every k in 0..64 {
    has_bit(word & (word -% 1), k) == (has_bit(word, k) and k != word.trailing_zeros())
  }

  claim word == 0 or (word & (word -% 1)).trailing_zeros() > word.trailing_zeros()
  claim word == 0 or (word & (word -% 1)).count_ones() == word.count_ones() - 1
}
