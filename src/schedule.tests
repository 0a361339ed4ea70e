import ./samples { sample_study }

// The sample study has room for four steps, and needs three years between raises.
fn allows(north: Track) -> Bool { check_schedule(sample_study(), [north, [0, 0, 0, 0, 0, 0]]) }

test "a schedule may raise nothing, or raise to the cap at once" {
  expect allows([0, 0, 0, 0, 0, 0])
  expect allows([4, 4, 4, 4, 4, 4])
}

test "a height can't fall or pass the cap" {
  expect not allows([2, 2, 2, 2, 2, 1])
  expect not allows([0, 0, 0, 0, 0, 5])
}

test "raises can be exactly the minimum number of years apart, and no closer" {
  expect allows([1, 1, 1, 2, 2, 2])
  expect not allows([1, 1, 2, 2, 2, 2])
  expect not allows([0, 0, 0, 1, 1, 2])
}

test "different sections can be raised in neighboring years" {
  expect check_schedule(sample_study(), [[1, 1, 1, 1, 1, 1], [0, 1, 1, 1, 1, 1]])
}

test "a schedule covers every section and every year" {
  expect not allows([0, 0, 0, 0, 0])
  expect not check_schedule(sample_study(), [[0, 0, 0, 0, 0, 0]])
}
