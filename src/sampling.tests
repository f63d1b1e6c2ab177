// The old list is the heading G over A and B, and then C. The new one is the heading H over P and
// Q, and then R. P, Q and R are the successors of A, B and C. A pool needs 8 pairs.
fn variances_of(sample: [(Str, [Cause])], deaths: [Size]) -> List<Variance> {
  old_list = classification.read("code,title,parent\nG,,\nA,,G\nB,,G\nC,,\n")
  new_list = classification.read("code,title,parent\nH,,\nP,,H\nQ,,H\nR,,\n")
  pairs = sheets.pairs_of(old_list, sample)
  variances(bridge.measure(old_list, [none, 1, 2, 3], pairs, 8), deaths, new_list)
}

fn in_trillionths(wholes: [Int]) -> List<Variance> {
  wholes.map(whole => Variance(whole) * 1_000_000_000_000)
}

test "6 of 8 pairs that send 1,000 deaths to a row give it a variance of 21,000" {
  expect variances_of([("A", [1; 6]), ("A", [3; 2])], [0, 1000, 0, 0])
    == in_trillionths([21_000, 21_000, 0, 21_000])
}

test "a heading is worked out as a whole, and pairs that agree still leave some doubt" {
  expect variances_of([("A", [1; 4]), ("A", [2; 4])], [0, 1000, 0, 0])
    == in_trillionths([9_000, 25_000, 25_000, 0])
}

test "a row's pools are added up, and unsupported deaths add nothing" {
  expect variances_of([("A", [1; 6]), ("A", [3; 2]), ("C", [3; 8])], [0, 1000, 70, 500])
    == in_trillionths([21_000, 21_000, 0, 21_000 + 2_250])
}

// For P, five values are 600 + 300, three are 600, and the made-up ones are 0 and 1,000. For Q,
// five are 100 and three are 100 + 300. For H, all eight are 1,000.
test "a pair that stayed sends deaths to their successor, or after itself if they have none" {
  expect variances_of([("A", [1; 5]), ("B", [2; 3])], [300, 600, 100, 0])
    == in_trillionths([9_000, 8_010, 8_010, 0])
}

test "a pool that gives a row no share adds nothing, even if its pairs went there" {
  expect variances_of([("A", [1; 4]), ("B", [2; 4])], [0, 1000, 0, 0])
    == in_trillionths([9_000, 9_000, 0, 0])
}

test "a successor has no share, and no variance, if no pair stayed or went to it" {
  expect variances_of([("A", [3; 8])], [0, 1000, 0, 0]) == in_trillionths([0, 0, 0, 9_000])
}

test "a billion deaths have an exact variance" {
  expect variances_of([("C", [1; 4]), ("C", [3; 4])], [0, 0, 0, 1_000_000_000])[3]
    == in_trillionths([25_000_000_000_000_000])[0]
}
