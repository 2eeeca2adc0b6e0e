// What a copy is made from, and how its rows are laid out.

import ./frame { Frame }
import ./layout { Layout }

// A frame to copy, and the layout and strides of the copy.
internal data Job { source: read Frame, layout: Layout, stride: Size, color_stride: Size }
