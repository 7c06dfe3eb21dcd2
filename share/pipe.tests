pub const steel = Pipe { length: 21.0, diameter: :one_and_a_quarter, material: :galvanized }
pub const pup = Pipe { length: 10.5, diameter: :one_and_a_quarter, material: :galvanized }
pub const pvc = Pipe { length: 20.0, diameter: :one_and_a_quarter, material: :pvc }

expect length_of([]) == 0.0
expect length_of([pup, steel, steel, pvc]) == 72.5

expect left_over([steel, pvc, steel, steel], [steel, pup, steel]) == [pvc, steel]

test "a run ends where another kind of pipe begins" {
  runs = runs_of([steel, steel, pvc, steel]).map(run => (run.count, run.pipe))
  expect runs == [(2, steel), (1, pvc), (1, steel)]
}
