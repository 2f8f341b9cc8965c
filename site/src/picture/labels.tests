const phone = Pixel { x: 390.0, y: 320.0 }

test "a label takes the nearest room that isn't busy" {
  mark = Pixel { x: 200.0, y: 200.0 }
  expect beside_marks([mark], [], phone) == [Pixel { x: 200.0, y: 172.0 }]
  busy = [Pixel { x: 250.0, y: 170.0 }, Pixel { x: 150.0, y: 230.0 }]
  expect beside_marks([mark], busy, phone) == [Pixel { x: 200.0, y: 156.0 }]
}

test "four labels fit on a phone, and never overlap" (marks: [(u8, u8); 4]) {
  pixels = marks.map(((x, y)) => Pixel { x: F64(x) * 1.5, y: F64(y) * 1.25 })
  spots = beside_marks(pixels, pixels, phone)
  for at, spot in spots {
    expect 62.0 <= spot.x <= 328.0 and 8.0 <= spot.y <= 312.0
    for other in spots[..at] {
      expect (spot.x - other.x).abs() >= 124.0 or (spot.y - other.y).abs() >= 12.0
    }
  }
}
