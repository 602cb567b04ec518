// What a merge of two ascending lists gives, in a form that lets it be made in any order. A *cut*
// says how many of the first items of the result come from each list. Ties go to the first list.

pub spec fn ascends(items: [Int]) -> Bool {
  every j in 0..items.size {
    every i in 0..j { items[i] <= items[j] }
  }
}

// How many of the first `count` items come from `a`.
pub spec fn cut(a: [Int], b: [Int], count: Int) -> Int {
  opaque

  claim if 0 <= count <= a.size + b.size { 0 <= result <= a.size and 0 <= count - result <= b.size }
  decreases count

  if not (0 < count <= a.size + b.size) { return 0 }
  from_a = cut(a, b, count - 1)
  from_a + Int(a_leads(a, b, from_a, count - 1 - from_a))
}

pub spec fn a_leads(a: [Int], b: [Int], i: Int, j: Int) -> Bool {
  0 <= i < a.size and (not (0 <= j < b.size) or a[i] <= b[j])
}

pub spec fn merged(a: [Int], b: [Int]) -> [Int] {
  opaque

  claim result.size == a.size + b.size

  range_list(0, a.size + b.size).map(at => item_after(a, b, cut(a, b, at), at - cut(a, b, at)))
}

pub spec fn item_after(a: [Int], b: [Int], i: Int, j: Int) -> Int {
  if a_leads(a, b, i, j) { a[i] } else { b.get(j) else 0 }
}

pub spec fn is_cut(a: [Int], b: [Int], i: Int, j: Int) -> Bool {
  0 <= i <= a.size
    and 0 <= j <= b.size
    and (i == 0 or j == b.size or a[i - 1] <= b[j])
    and (j == 0 or i == a.size or b[j - 1] < a[i])
}

pub proof fn one_step(a: [Int], b: [Int], at: Int) {
  spec i = cut(a, b, at)

  require 0 <= at < a.size + b.size

  claim cut(a, b, at + 1) == i + Int(a_leads(a, b, i, at - i))
  claim merged(a, b)[at] == item_after(a, b, i, at - i)
}

pub proof fn cut_is_cut(a: [Int], b: [Int], count: Int) {
  require ascends(a), ascends(b), 0 <= count <= a.size + b.size
  claim is_cut(a, b, cut(a, b, count), count - cut(a, b, count))
  decreases count

  if count > 0 { cut_is_cut(a, b, count - 1) }
}

pub proof fn only_cut(a: [Int], b: [Int], i: Int, j: Int) {
  require ascends(a), ascends(b), is_cut(a, b, i, j)
  claim cut(a, b, i + j) == i
}

// What comes between two cuts is what each list has between them.
pub proof fn between_cuts(a: [Int], b: [Int], start: Int, end: Int) {
  spec i = cut(a, b, start)
  spec last_i = cut(a, b, end)

  require 0 <= start <= end <= a.size + b.size

  claim 0 <= last_i - i <= end - start
  claim every x: Int {
    merged(a, b)[start..end].count_of(x)
      == a[i..last_i].count_of(x) + b[start - i..end - last_i].count_of(x)
  }

  decreases end - start

  if start < end {
    between_cuts(a, b, start, end - 1)
    one_step(a, b, end - 1)
  }
}

pub proof fn merging_sorts(a: [Int], b: [Int]) {
  require ascends(a), ascends(b)
  claim ascends(merged(a, b))
  claim every x: Int { merged(a, b).count_of(x) == a.count_of(x) + b.count_of(x) }

  between_cuts(a, b, 0, a.size + b.size)
  prove every at in 1..a.size + b.size { merged(a, b)[at - 1] <= merged(a, b)[at] } by {
    cut_is_cut(a, b, at - 1)
  }
}

pub spec fn copies(items: [Int], item: Int) -> Int { items.count_of(item) }

pub proof fn merging_keeps(a: [Int], b: [Int], item: u32) {
  require ascends(a), ascends(b)
  claim copies(merged(a, b), item) == copies(a, item) + copies(b, item)

  merging_sorts(a, b)
}

pub proof fn neighbors_are_enough(items: [Int]) {
  require every at in 1..items.size { items[at - 1] <= items[at] }
  claim ascends(items)
}

pub proof fn only_one_order(a: [Int], b: [Int]) {
  require ascends(a), ascends(b), is_permutation(a, b)
  claim a == b

  permutation_sorted(a, b, (x, y) => x < y)
}

pub proof fn part_ascends(a: [Int], b: [Int], c: [Int]) {
  require ascends(a + b + c)
  claim ascends(b)
}
