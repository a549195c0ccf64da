// Node 1 is an instruction to skip node 3, and a reader can go round it.
const next: List<List<Size>> = [[1, 2], [2], [3], [4], [5], []]
const originals: List<Size> = [0, 1, 2, 3, 4, 5]
const shortcut = Shortcut { from: 2, to: 4, told_at: 1 }

test "only the nodes between a skip and its step are copied" {
  expect for_told_readers(next, originals, [shortcut], limit: 1)
    == Routes { next: [[1, 2], [6], [3], [4], [5], [], [3, 4]], copied: [2] }
}

test "the copies have a limit" {
  expect for_told_readers(next, originals, [shortcut], limit: 0) is none
}
