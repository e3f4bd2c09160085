// Why a row of bits misses no sum.
part of sum_bits

spec fn has_sum(words: [u64], sum: Int) -> Bool {
  0 <= sum < 64 * words.size and has_bit(words[sum / 64], sum % 64)
}

spec fn Row.has(self, sum: Int) -> Bool { sum <= @reach and sum <= @last and has_sum(@words, sum) }

// Whether the row has each of an earlier row's sums with `weight` added, unless that's too much.
spec fn Row.builds_on(self, earlier: Row, weight: Int) -> Bool {
  weight >= 0 and @last == earlier.last and every sum in 0..=@last - weight {
    if earlier.has(sum) { @has(sum + weight) }
  }
}

spec fn has_sums(words: [u64], before: [u64], weight: Int) -> Bool {
  every sum in 0..64 * words.size - weight {
    if has_sum(before, sum) { has_sum(words, sum + weight) }
  }
}

// A word of the row that's `before` with `weight` added to each sum.
spec fn moved_word(before: [u64], at: Int, weight: Amount) -> u64 {
  from = at - weight / 64
  if from < 0 or from >= before.size { return 0 }
  shifted(before[from], if from > 0 { before[from - 1] } else { 0 }, weight)
}

spec fn is_raised(words: [u64], earlier: [u64], before: [u64], weight: Amount) -> Bool {
  words.size == earlier.size
    and words.size == before.size
    and every at in 0..words.size { words[at] == earlier[at] | moved_word(before, at, weight) }
}

proof fn raised_has_sums(words: [u64], earlier: [u64], before: [u64], weight: Amount) {
  require is_raised(words, earlier, before, weight)
  claim every sum in 0..64 * words.size {
    if has_sum(earlier, sum) { has_sum(words, sum) }
  } by {
    either_has_bit(earlier[sum / 64], moved_word(before, sum / 64, weight), sum % 64)
  }

  claim has_sums(words, before, weight)
}

proof fn either_has_bit(a: u64, b: u64, bit: Int) {
  require 0 <= bit < 64
  claim has_bit(a | b, bit) == (has_bit(a, bit) or has_bit(b, bit)) by bits
}

proof fn bit_is_within_width(word: u64, bit: Int) {
  require has_bit(word, bit)
  claim word != 0 and bit < word.bit_width() by bits
}

proof fn offers_add(first: Row, second: Row, third: Row, weight: Int, more: Int) {
  require second.builds_on(first, weight), third.builds_on(second, more)
  claim third.builds_on(first, weight + more)
}

proof fn part_is_lighter(entries: [Entry], end: Int, rival: [Int]) {
  require 0 <= end <= entries.size, keeps_limits(entries, rival)
  claim 0 <= weight_in(entries[..end], rival) <= weight_in(entries, rival)
}

// What's taken from a group weighs nothing, or as much as one of its members.
proof fn weighs_as_one(members: [Entry], rival: [Int]) {
  require keeps_limits(members, rival), copies_in(members, rival) <= 1
  decreases members.size
  claim if copies_in(members, rival) == 0 {
    weight_in(members, rival) == 0
  } else {
    any entry in members { weight_in(members, rival) == entry.weight }
  }

  if members.size > 0 { weighs_as_one(members[..members.size - 1], rival) }
}
