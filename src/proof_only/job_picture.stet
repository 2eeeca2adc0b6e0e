// How the proofs get from a copy's bytes to its pixels. None of this is compiled.

part of job

// Whether a frame's rows have the copy's bytes, wherever those rows are.
internal spec fn Job.is_shown_by(self, frame: Frame) -> Bool {
  frame.has_shape(@layout, @source.width, @source.height) and every index, plane in frame.planes {
    every y in 0..plane.row_count {
      every at in 0..plane.row_size { plane.byte(at, y) == @byte(index, at, y) }
    }
  }
}

proof fn plane_has_byte(job: Job, frame: Frame, plane: Int, at: Int, y: Int) {
  require job.is_shown_by(frame), 0 <= plane < frame.planes.size
  require 0 <= at < frame.planes[plane].row_size, 0 <= y < frame.planes[plane].row_count
  claim frame.planes[plane].byte(at, y) == job.byte(plane, at, y)
}

proof fn pixel_is_copied(job: Job, frame: Frame, which: picture.Color, x: Int, y: Int) {
  (source, layout, nth) = (job.source, job.layout, picture.position(job.layout, which))
  (column, row) = (sample_of(x, layout.sharing.across), sample_of(y, layout.sharing.down))

  require job.is_shown_by(frame), 0 <= x < source.width, 0 <= y < source.height

  claim picture.brightness(frame, x, y) == job.brightness(x, y)
  claim picture.color(frame, which, x, y)
    == picture.copied_color(source, job.mirrored, layout.sharing, which, column, row)

  plane_has_byte(job, frame, 0, picture.brightness_at(layout, x), y)
  plane_has_byte(
    job,
    frame,
    picture.color_plane(layout, nth),
    picture.color_at(layout, nth, column),
    row,
  )
}

internal proof fn copy_has_picture(job: Job, frame: Frame) {
  (source, sharing) = (job.source, job.layout.sharing)

  require job.is_shown_by(frame)

  claim picture.is_repacked(frame, source, source.whole(), job.mirrored)

  prove every y in 0..source.height {
    every x in 0..source.width {
      (column, row) = (sample_of(x, sharing.across), sample_of(y, sharing.down))
      picture.brightness(frame, x, y) == job.brightness(x, y)
        and picture.color(frame, :u, x, y)
          == picture.copied_color(source, job.mirrored, sharing, :u, column, row)
        and picture.color(frame, :v, x, y)
          == picture.copied_color(source, job.mirrored, sharing, :v, column, row)
    }
  } by {
    pixel_is_copied(job, frame, :u, x, y)
    pixel_is_copied(job, frame, :v, x, y)
  }

  // Without this step, the search takes minutes.
  if picture.has_as_much_color(sharing, source.layout.sharing) {
    prove every y in 0..source.height {
      every x in 0..source.width {
        picture.color(frame, :u, x, y) == picture.color(source, :u, job.column(x), y)
          and picture.color(frame, :v, x, y) == picture.color(source, :v, job.column(x), y)
      }
    } by {
      picture.color_is_exact(source, job.mirrored, job.layout, :u, x, y)
      picture.color_is_exact(source, job.mirrored, job.layout, :v, x, y)
    }
  }
}

internal proof fn copy_has_only_pixels(job: Job, frame: Frame) {
  require job.is_shown_by(frame)
  claim picture.has_only_pixels(frame)

  // Job.byte gives the spare place and the last pixel the same brightness.
  if job.layout.weave.is_packed and frame.width % 2 == 1 {
    prove every y in 0..frame.height {
      picture.brightness(frame, frame.width, y) == picture.brightness(frame, frame.width - 1, y)
    } by {
      plane_has_byte(job, frame, 0, picture.brightness_at(job.layout, frame.width), y)
      plane_has_byte(job, frame, 0, picture.brightness_at(job.layout, frame.width - 1), y)
    }
  }
}
