// What the next stage of a program wants.

import ./layout { Layout }

pub data Target { layout: Layout, spacing: Spacing = :tight }

pub type Spacing =
  | tight               // The planes follow each other in one run of bytes, with no padding.
  | strided             // The planes may be anywhere, and have any stride.
  | aligned(Alignment)  // Each row starts at a multiple of this many bytes into its buffer.

pub type Alignment = u32 where it >= 1
