type Letter = a | b | c

fn plain_distance(a: [Char], b: [Char]) -> Int {
  if a.is_empty() or b.is_empty() { return a.size + b.size }
  replaced = plain_distance(a[1..], b[1..]) + if a[0] == b[0] { 0 } else { 1 }
  best = min(replaced, 1 + min(plain_distance(a[1..], b), plain_distance(a, b[1..])))
  can_swap = a.size > 1 and b.size > 1 and a[0] == b[1] and a[1] == b[0]
  if can_swap { min(best, 1 + plain_distance(a[2..], b[2..])) } else { best }
}

type Word = List<Letter> where it.size <= 6
type Most = Int where 0 <= it <= 6

test "the edit distance agrees with its definition" (first: Word, second: Word, most: Most) {
  (a, b) = (first.flat_map(it => it.name.char_list()), second.flat_map(it => it.name.char_list()))
  distance = plain_distance(a, b)
  var steps = 0
  expect edit_distance(a, b, most, edit steps)
    == if distance <= most { some(distance) } else { none }
}
