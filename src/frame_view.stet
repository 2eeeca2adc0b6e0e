// Gives out a frame's own bytes, if they already have the layout and spacing that are wanted.

part of frame

// The same bytes as a frame that meets the target, or none if samples would have to move.
pub fn Frame.view_as(self, target: Target) -> Frame? {
  claim never panics
  claim (result is not none) == @will_do_for(target)
  claim if result is some(view) {
    view.meets(target) and shows(view, self, @whole()) and view.planes == @planes_for(target.layout)
  }

  wanted = target.layout
  if wanted.weave != @layout.weave or wanted.sharing != @layout.sharing { return none }

  var view = Frame { ..self, layout: wanted }
  if wanted.order != @layout.order {
    if wanted.weave is not :planar { return none }
    view.planes.swap(1, 2)
  }

  if view.has_spacing(target.spacing) { view } else { none }
}

fn Frame.has_spacing(self, spacing: Spacing) -> Bool {
  claim result == @is_spaced(@planes, spacing)

  match spacing {
    :strided => true
    :aligned(alignment) => @planes.all(plane => plane.is_aligned(alignment))
    :tight => @tight_bytes() is not none
  }
}

// The whole frame as one run of bytes with no padding, or none if it isn't stored that way.
pub fn Frame.tight_bytes(self) -> [u8]? {
  claim never panics
  claim (result is not none) == @is_spaced(@planes, :tight)
  claim if result is some(bytes) { is_all_samples(bytes, @planes) }
  claim if result is not none { has_only_pixels(self) }

  if @is_one_buffer and not @has_spare_padding() { unbroken_bytes(@planes) } else { none }
}

// A packed row of odd width has a place for one more pixel's brightness. A copy repeats the last
// pixel's there, but what a camera left there is padding.
fn Frame.has_spare_padding(self) -> Bool {
  @layout.weave.is_packed and @width % 2 == 1 and not @is_copy
}
