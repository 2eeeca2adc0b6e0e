test "a Repacker keeps its buffer after a copy, a view or a refused crop" {
  bytes: List<u8> = [1, 2, 3, 4, 10, 20]
  var repacker = Repacker(Target { layout: :nv21 })
  for layout in [Layout.nv12, :nv21] {
    frame = Frame(bytes, layout, 2, 2)
    repacker.convert(frame, frame.whole(), _ => {})
    expect repacker.buffer == [1, 2, 3, 4, 20, 10]

    expect repacker.convert(
      frame,
      Crop { ..frame.whole(), x: 1 },
      _ => {},
    ) fails CropError.outside_frame
    expect repacker.buffer == [1, 2, 3, 4, 20, 10]
  }
}

test "a Repacker keeps its buffer after a refused mirror" {
  bytes: List<u8> = [1, 2, 3, 10, 20, 200, 220]
  frame = Frame(bytes, :nv12, 3, 1)
  var repacker = Repacker(Target { layout: :nv12 }, mirrored: true)
  repacker.convert(frame, Crop { ..frame.whole(), width: 2 }, _ => {})
  expect repacker.convert(frame, frame.whole(), _ => {}) fails CropError.splits_color(_)
  expect repacker.buffer == [2, 1, 10, 20]
}
