import ../tests/inputs { at, grid }

test "the curve steps from each cell to one beside it, at any scale" {
  cells = grid(8, 8)
  spacing = each(1, 1 << 31, 1 << 61)
  corner = i128(Int.min_value())
  order = curve_order(cells.map(cell => {
    at(Int(corner + i128(cell.x) * spacing), Int(corner + i128(cell.y) * spacing))
  }))

  expect order.sorted() == List.filled_by(64, i => i)
  for i in 1..order.size {
    (a, b) = (cells[order[i - 1]], cells[order[i]])
    expect (a.x - b.x).abs() + (a.y - b.y).abs() == 1
  }
}

expect curve_order([]).is_empty()
expect curve_order([at(5, 5)]) == [0]
