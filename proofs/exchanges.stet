// Why exchanging neighbors, and then inserting, keeps every key.

part of sorting

spec fn is_padded(run: [u32], size: Int, markers: Int) -> Bool {
  0 <= size
    and size + markers <= run.size
    and every at in size..size + markers { run[at] == past_all_keys }
}

// The keys, as if there were zeros before them and end markers after. No round moves those.
spec fn key_at(keys: [u32], at: Int) -> u32 {
  if at < 0 { 0 } else { keys.get(at) else past_all_keys }
}

spec fn exchanged_key(keys: [u32], round: Int, at: Int) -> u32 {
  if (at + round).floor_mod(2) == 0 {
    min(key_at(keys, at), key_at(keys, at + 1))
  } else {
    max(key_at(keys, at - 1), key_at(keys, at))
  }
}

spec fn exchanged(keys: [u32], round: Int) -> [u32] {
  opaque

  claim result.size == keys.size
    and every at, key in result { key == exchanged_key(keys, round, at) }

  range_list(0, keys.size).map(at => exchanged_key(keys, round, at))
}

spec fn after_rounds(keys: [u32], rounds: Int) -> [u32] {
  opaque

  claim result.size == keys.size
  decreases rounds

  if rounds <= 0 { keys } else { exchanged(after_rounds(keys, rounds - 1), rounds - 1) }
}

spec fn are_pairs_of(first: Row, second: Row, keys: [u32], start: Int) -> Bool {
  every lane in 0..lanes {
    first[lane] == key_at(keys, start + 2 * lane)
      and second[lane] == key_at(keys, start + 2 * lane + 1)
  }
}

proof fn one_round(given: [u32], round: Int, start: Int, first: Row, second: Row, pairs: Pair) {
  require 0 <= round,
    (start + round).floor_mod(2) == 0,
    are_pairs_of(first, second, after_rounds(given, round), start)
  require every lane in 0..lanes {
    pairs.first[lane] == min(first[lane], second[lane])
      and pairs.second[lane] == max(first[lane], second[lane])
  }

  claim are_pairs_of(pairs.first, pairs.second, after_rounds(given, round + 1), start)
}

proof fn round_keeps_keys(keys: [u32], round: Int, end: Int) {
  require 0 <= end <= keys.size, end == 0 or end == keys.size or (end + round).floor_mod(2) == 0
  claim every x: u32 {
    exchanged(keys, round)[..end].count_of(x) == keys[..end].count_of(x)
  }

  decreases end

  if end >= 2 and (end + round).floor_mod(2) == 0 {
    round_keeps_keys(keys, round, end - 2)
  } else if end >= 1 {
    round_keeps_keys(keys, round, end - 1)
    prove keys[..end] == keys[..end - 1] + [keys[end - 1]]
  }
}

proof fn rounds_keep_keys(keys: [u32], rounds: Int) {
  claim is_permutation(after_rounds(keys, rounds), keys)
  claim if ascends(keys) { after_rounds(keys, rounds) == keys }
  decreases rounds

  unfold after_rounds(keys, rounds)
  if rounds > 0 {
    rounds_keep_keys(keys, rounds - 1)
    round_keeps_keys(after_rounds(keys, rounds - 1), rounds - 1, keys.size)
  }
}

proof fn inserting_keeps_keys(before: [u32], after: [u32], place: Int, at: Int) {
  require 0 <= place <= at < before.size, after.size == before.size
  require every i, key in after {
    key == if i == place { before[at] } else if place < i <= at { before[i - 1] } else { before[i] }
  }

  claim is_permutation(after, before)

  prove after == before[..place] + [before[at]] + before[place..at] + before[at + 1..]
}
