fn plane_sizes(layout: Layout, width: Size, height: Size) -> List<(Int, Int)> {
  List.filled_by(layout.weave.plane_count, plane => {
    (layout.row_size(plane, width), Int(layout.row_count(plane, height)))
  })
}

test plane_sizes {
  :yuyv, 640, 480 => [(1280, 480)]
  :nv12, 640, 480 => [(640, 480), (640, 240)]
  :nv61, 640, 480 => [(640, 480), (640, 480)]
  :nv24, 640, 480 => [(640, 480), (1280, 480)]
  :yv12, 640, 480 => [(640, 480), (320, 240), (320, 240)]
  :i422, 640, 480 => [(640, 480), (320, 480), (320, 480)]
  :i444, 640, 480 => [(640, 480), (640, 480), (640, 480)]
  :uyvy, 5, 3     => [(12, 3)]
  :nv12, 5, 3     => [(5, 3), (6, 2)]
  :i420, 5, 3     => [(5, 3), (3, 2), (3, 2)]
  :i420, 1, 1     => [(1, 1), (1, 1), (1, 1)]
}
