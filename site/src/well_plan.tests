import ../../share/pipe { pup, pvc, steel }

expect Scale.to_fit([]).ticks() == [0.0, 5.0, 10.0, 15.0, 20.0]
expect Scale.to_fit([90.0, 260.0]).ticks() == [0.0, 50.0, 100.0, 150.0, 200.0, 250.0]

test "no ruler is crowded, or has just one mark" {
  expect 2 <= Scale.to_fit([Feet.units(each(0..300) * 1700)]).ticks().size <= 9
}

test "the labels of short runs don't overlap" {
  labels = Scale.to_fit([1000.0]).labels([pup, steel, pvc])
  expect labels.map(label => label.y) == [66.0, 102.0, 138.0]
}
