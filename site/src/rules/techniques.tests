import ./helpers { grid_of, mark }

// Four 1s leave the top left box just A1 for its own.
const cornered = "......... ...1..... ......1.. .1....... ......... ......... ..1......"

test "a digit with one place in a box is a hidden single" {
  step = next_step(Board(grid_of(cornered))) else panic("there's a step")
  expect step.technique == :hidden_single and step.deduction.placed == mark("A1", 1)
}

test "a naked single comes first, wherever it is" {
  step = next_step(Board(grid_of("{cornered} ......... 23456781."))) else panic("there's a step")
  expect step.technique == :naked_single and step.deduction.placed == mark("I9", 9)
}

expect next_step(Board(grid_of(""))) is none
