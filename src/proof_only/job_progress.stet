// How the proofs describe a copy that's partly written, by strips, rows and bands. None of this is
// compiled.

part of job

// Whether `out` has the first `size` bytes of a plane's row y, from `offset` on.
internal spec fn Job.has_run(self, plane: Int, y: Int, out: [u8], offset: Int, size: Int) -> Bool {
  0 <= offset
    and offset + size <= out.size
    and every at in 0..size { out[offset + at] == @byte(plane, at, y) }
}

// Whether a plane's rows are written as far as column `end` above row `next`, and as far as `start`
// from there on.
internal spec fn Job.has_rows(
  self,
  plane: Int,
  out: [u8],
  next: Int,
  start: Int,
  end: Int,
) -> Bool {
  opaque

  every y in 0..@rows(plane) {
    @has_run(
      plane,
      y,
      out,
      y * @stride_of(plane),
      @bytes_for(plane, if y < next { end } else { start }),
    )
  }
}

// Whether every row of every plane is written as far as a column.
internal spec fn Job.has_columns(self, first: [u8], second: [u8], third: [u8], end: Int) -> Bool {
  @has_rows(0, first, 0, end, end)
    and @has_rows(1, second, 0, end, end)
    and @has_rows(2, third, 0, end, end)
}

internal proof fn no_columns_at_first(job: Job, first: [u8], second: [u8], third: [u8]) {
  require job.fits(first.size, second.size, third.size)
  claim job.has_columns(first, second, third, 0)
  claim job.keeps_all_gaps((first, second, third), (first, second, third))
}

internal proof fn gaps_stay_kept(
  job: Job,
  before: ([u8], [u8], [u8]),
  between: ([u8], [u8], [u8]),
  after: ([u8], [u8], [u8]),
) {
  require job.keeps_all_gaps(before, between), job.keeps_all_gaps(between, after)
  claim job.keeps_all_gaps(before, after)
}

internal proof fn pass_begins(job: Job, plane: Int, out: [u8], start: Int, end: Int) {
  require job.has_rows(plane, out, 0, start, start)
  claim job.has_rows(plane, out, 0, start, end), job.keeps_gaps(plane, out, out)
}

// Whether a pass down a plane, which writes the columns from `start` to `end`, has reached row y.
internal spec fn Job.is_pass(
  self,
  plane: Int,
  out: [u8],
  y: Int,
  last: Int,
  start: Int,
  end: Int,
) -> Bool {
  0 <= y <= last <= y + 1
    and last < @rows(plane)
    and 0 <= start <= end <= @source.width
    and 0 <= plane
    and (@rows(plane) - 1) * @stride_of(plane) + @bytes_for(plane, @source.width) <= out.size
    and @has_rows(plane, out, y, start, end)
}

// Rows y and `last` are next. They're either neighbors, or the same row.
internal proof fn rows_are_begun(
  job: Job,
  plane: Int,
  out: [u8],
  y: Int,
  last: Int,
  start: Int,
  end: Int,
) {
  at = y * job.stride_of(plane)
  below = if last == y { 0 } else { job.stride_of(plane) }
  size = below + job.bytes_for(plane, end)

  require job.is_pass(plane, out, y, last, start, end)

  claim 0 <= at, at + size <= out.size
  claim job.has_run(plane, y, out[at..][..size], 0, job.bytes_for(plane, start))
  claim job.has_run(plane, last, out[at..][..size], below, job.bytes_for(plane, start))
}

// Writing those two rows leaves the others as they were, and the gaps too. The plane was `original`
// when the pass began.
internal proof fn rows_are_done(
  job: Job,
  plane: Int,
  original: [u8],
  before: [u8],
  part: [u8],
  after: [u8],
  y: Int,
  last: Int,
  start: Int,
  end: Int,
) {
  at = y * job.stride_of(plane)
  below = if last == y { 0 } else { job.stride_of(plane) }

  require job.is_pass(plane, before, y, last, start, end)
  require part.size == below + job.bytes_for(plane, end), at + part.size <= before.size
  require after == before[..at] + part + before[at + part.size..]
  require job.has_run(plane, y, part, 0, job.bytes_for(plane, end))
  require job.has_run(plane, last, part, below, job.bytes_for(plane, end))
  require every i in job.bytes_for(plane, end)..below { part[i] == before[at + i] }
  require job.keeps_gaps(plane, original, before)

  claim job.has_rows(plane, after, last + 1, start, end), job.keeps_gaps(plane, original, after)

  rows_keep_gaps(job, plane, original, before, part, after, y, last, end)
}

// The part of that which is about the gaps.
proof fn rows_keep_gaps(
  job: Job,
  plane: Int,
  original: [u8],
  before: [u8],
  part: [u8],
  after: [u8],
  y: Int,
  last: Int,
  end: Int,
) {
  at = y * job.stride_of(plane)
  below = if last == y { 0 } else { job.stride_of(plane) }
  size = job.bytes_for(plane, end)

  require 0 <= y <= last <= y + 1, last < job.rows(plane), 0 <= end <= job.source.width, 0 <= plane
  require part.size == below + size, at + part.size <= before.size
  require after == before[..at] + part + before[at + part.size..]
  require every i in size..below { part[i] == before[at + i] }
  require job.keeps_gaps(plane, original, before)

  claim job.keeps_gaps(plane, original, after)

  if job.padding is :kept {
    (rows, count) = (job.rows_in(plane), last - y + 1)
    pair_keeps_gaps(Rows { ..rows, count }, size, before[at..at + part.size], part)
    part_keeps_gaps(rows, y, count, original, before, part, after)
  }
}

internal proof fn pass_ends(job: Job, plane: Int, out: [u8], next: Int, start: Int, end: Int) {
  require job.has_rows(plane, out, next, start, end) or job.rows(plane) == 0,
    next >= job.rows(plane)
  claim job.has_rows(plane, out, 0, end, end)
}

internal spec fn Job.band(self, number: Size, height: Size) -> Job {
  opaque

  require @has_bands_of(height), number * height < @source.height
  claim result.is_band_of(self, number, height)

  Job { ..self, source: @source.band(number, height) }
}

internal spec fn Job.is_band_of(self, whole: Job, number: Int, height: Size) -> Bool {
  top = number * height
  whole.has_bands_of(height)
    and 0 <= top < whole.source.height
    and (@layout, @padding, @stride) == (whole.layout, whole.padding, whole.stride)
    and (@second_stride, @third_stride) == (whole.second_stride, whole.third_stride)
    and @mirrored == whole.mirrored
    and picture.shows(@source, whole.source, Crop {
      x: 0,
      y: top,
      width: whole.source.width,
      height: min(height, whole.source.height - top),
    })
}

internal spec fn Job.has_bands(self, plane: Int, out: [u8], count: Int, height: Size) -> Bool {
  @has_padded_rows(plane, out, min(count * @band_rows(plane, height), @rows(plane)))
}
