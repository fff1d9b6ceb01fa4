test "each small span has a class to itself" {
  for grains in 1..64 {
    expect class_of(grains * grain) == grains
    expect first_sure_class(grains * grain) == grains
  }
}

test "a shared class is only sure to fit its smallest span" {
  expect class_of(1024) == 64 and class_of(1040) == 64 and class_of(1056) == 65
  expect first_sure_class(1024) == 64 and first_sure_class(1040) == 65
}

expect class_of(max_span) == class_count - 1
expect first_sure_class(max_span) == class_count
