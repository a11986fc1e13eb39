fn worth_after(take mat: Mat, degrees: Degrees, time: Duration) -> Int {
  for _ in 0..time.ms() / 20 { mat = soaked(mat, degrees, 20) }

  worth(mat)
}

test "a ledge takes about two seconds at the plume's edge to become one of the best" {
  expect [700ms, 900ms, 2100ms, 2300ms].map(time => worth_after(0.0, 9, time)) == [0, 1, 1, 2]
}

test "a ledge outlasts a brief puff of smoke or of cold, but not a long one" {
  degrees: Degrees = each(2, 60)
  expect [700ms, 900ms, 2100ms, 2300ms].map(time => worth_after(1.0, degrees, time)) == [2, 1, 1, 0]
}
