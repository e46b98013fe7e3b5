expect is_code("pt-br") and is_code("a".repeat(40))
expect not is_code(each("", "PT", "pt_br", "é", "a".repeat(41)))

fn step(after_minutes: Delay, grade: Grade) -> Widening { Widening { after_minutes, grade } }

test "a ticket widens on the very minute of each step" {
  schedule = [step(30, :advanced), step(90, :novice)]
  expect required_grade(schedule, each(0, 29)) is :expert
  expect required_grade(schedule, each(30, 89)) is :advanced
  expect required_grade(schedule, each(90, Int.max_value())) is :novice
}

expect required_grade([], Int.max_value()) is :expert

test "a schedule goes later and lower at each step" {
  expect widens_in_order([])
  expect widens_in_order([step(1, :advanced), step(2, :intermediate), step(3, :novice)])
  expect not widens_in_order([step(5, :expert)])
  expect not widens_in_order([step(5, :advanced), step(5, :novice)])
  expect not widens_in_order([step(5, :advanced), step(9, :advanced)])
  expect not widens_in_order([step(5, :novice), step(9, :advanced)])
}
