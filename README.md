# repack
A camera hands over each frame as raw bytes in its own layout, and the next stage of a program, such as an encoder, often wants another. This Stet package converts a frame, or a rectangle of it, from one layout to another. It gives you a view of the same bytes if that will do, and otherwise makes a copy with SIMD. It can also mirror the picture, or write it straight into memory of your own. It uses no ports.

Add it to your program with `stet add PATH/TO/THIS/FOLDER camera/repack`.

## Layouts and strides
Each pixel has a brightness, called Y, and a color, which is two values called U and V. Each value is one byte, and is called a *sample*. Every pixel has its own brightness, but to save space, two or four neighbors often share one color.

A *layout* says how many pixels share a color, and in what order the samples are stored. They're stored in rows, in one, two or three *planes*:
- A *packed* layout has one plane. In `yuyv`, each two pixels take four bytes: Y, U, Y, V.
- A *semi-planar* layout has a plane of brightness, and then a plane in which U and V alternate.
- A *planar* layout has a plane for each of the three.

The package has these sixteen layouts, and converts any of them to any other.

| A color sample covers | Packed | Semi-planar | Planar |
|-|-|-|-|
| 2x2 pixels (4:2:0) | | `nv12` `nv21` | `i420` `yv12` |
| 2x1 pixels (4:2:2) | `yuyv` `yvyu` `uyvy` `vyuy` | `nv16` `nv61` | `i422` `yv16` |
| one pixel (4:4:4) | | `nv24` `nv42` | `i444` `yv24` |

Cameras often leave unused bytes after each row, which are called *padding*. A plane's *stride* is the number of bytes from the start of one row to the start of the next, so it counts both the row and its padding.

Widths and heights may be odd. A packed row of odd width has room for one more brightness than it needs, which is called its *spare byte*.

## Converting a frame
Describe the camera's bytes as a `Frame`. Then give `convert` that frame, a `Crop`, which is the rectangle that you want, and a `Target`, which has the layout that you want.

```stet
import camera/repack { Frame, Target }

fn main() {
  // 2x2 pixels of yuyv, with two bytes of padding after each row.
  bytes: List<u8> = [1, 10, 2, 20, 99, 99, 3, 30, 4, 40, 99, 99]
  frame = Frame(bytes, :yuyv, 2, 2, stride: 6)

  repacked = repack.convert(frame, frame.whole(), Target { layout: :nv12 })
  nv12 = repacked.frame().tight_bytes() else panic("a target is tight by default")
  Console.print("{nv12.map(byte => Int(byte))}")  // [1, 2, 3, 4, 20, 30]
}
```

Save that as main.stet in a program that has added the package, and `stet run main.stet` prints the list in the comment. The first four bytes are the brightness, which never changes. The last two are the one color that all four pixels now share: 20 is the mean of 10 and 30, and 30 is the mean of 20 and 40.

Color is averaged like that whenever the target shares it among more pixels than the source does. The mean is rounded to the nearest value, with a half rounded up. Color is exact if the target shares it among as many pixels, and is repeated if among fewer.

### Crops and video
A crop can't split a shared color sample. One that would is refused, and the error offers you the nearest crop that wouldn't.

For video, use a `Repacker`. It makes all of its copies in one buffer, and lends you each result until the next frame.

```stet
import camera/repack { Crop, Frame, Repacker, Target }

fn main() {
  bytes = List.filled(640 * 480 * 2, u8(128))
  var repacker = Repacker(Target { layout: :i420, spacing: :aligned(64) })
  for _ in 0..3 {
    frame = Frame(bytes, :uyvy, 640, 480)
    asked = Crop { x: 101, y: 50, width: 300, height: 200 }
    part = frame.cropped(asked) catch :splits_color(nearest) { frame.cropped(nearest) }
    repacker.convert(part, part.whole(), picture => {
      Console.print("{picture.width} wide, stride {picture.planes[0].stride}")  // 302 wide, stride 384
    })
  }
}
```

demo/main.stet is a longer example.

### Views and spacing
A *view* is a frame that reads the camera's own bytes, so nothing is copied. You get one if the target has the source's own layout, or a planar one with its color planes swapped, such as `yv12` for `i420`. The bytes also have to have the target's `spacing` already.

| Spacing | What it asks for |
|-|-|
| `:tight`, the default | One run of bytes, with the planes in order and no padding |
| `:strided` | Nothing. Each plane says what its stride is |
| `:aligned(n)` | Each row starts a multiple of n bytes into its buffer. The buffer's own address isn't aligned for you, and in a view, a plane of one row may have any stride |

For a tight target, a frame that's described by several planes is always copied, and so is a camera's packed frame of odd width.

**A view can give out bytes that aren't in its picture.** Its `strided_bytes` includes what's between its rows, even pixels that were cropped off, and its `row` includes the spare byte of an odd packed row. To pass on nothing but the picture, use a tight target or an `OwnedFrame`.

A view keeps the camera's strides, which needn't be in proportion. An aligned copy has the color strides that a frame in one buffer has for its first stride, so `Frame` can read its bytes again. That first stride is the least that holds a row and makes every plane's stride a multiple of n. Aligned to 64, 800 pixels of `i420` have the strides 896, 448 and 448.

## Writing into your own memory
A `Surface` describes memory of your own, such as an encoder's. It doesn't hold that memory, so you lend it to each call, as a list, an array or a part of either. A *write* puts a crop of a frame at a place on the surface, and a *fill* gives a rectangle one color. This is a camera wall with three cameras and an empty tile.

```stet
import camera/repack { Crop, Frame, Pixel, Place, Surface }

fn main() {
  var memory = List.filled(4096 * 2176 * 3 / 2, u8(7))
  wall = Surface(memory, :nv12, 3840, 2176, stride: 4096)

  for tile in 0..3 {
    capture = List.filled(1920 * 1080 * 2, u8(100 + tile))
    camera = Frame(capture, :yuyv, 1920, 1080)
    wall.write(edit memory, camera, camera.whole(), Place { x: tile % 2 * 1920, y: tile / 2 * 1080 })
  }

  black = Pixel { y: 16, u: 128, v: 128 }
  wall.fill(edit memory, Crop { x: 1920, y: 1080, width: 1920, height: 1080 }, black)

  picture = Frame(memory, :nv12, 3840, 2176, stride: 4096)
  corners = [(0, 0), (1920, 0), (0, 1080), (1920, 1080), (0, 2160)]
  Console.print("{corners.filter_map(((x, y)) => picture.pixel(x, y)?.y).map(y => Int(y))}")  // [100, 101, 102, 16, 7]
}
```

`stet run demo/wall.stet` prints every byte of a tiny wall, and shows how to take an offer.

A write or a fill changes only its rectangle's samples. If it reaches the right edge of a packed surface of odd width, it also repeats each row's last brightness in the spare byte. Nothing is scaled or clipped, and one that's refused changes nothing. A write makes these checks in order:

| It fails with | If | Offer |
|-|-|-|
| `BufferError` | The buffers don't meet the surface's description. They needn't be the ones that it was described with | None |
| `CropError` | The frame can't be cropped so | As for `frame.cropped`, with or without a mirror |
| `PlaceError.outside_surface` | Any of the crop would land outside the surface | None |
| `PlaceError.splits_surface_color(offer)` | The rectangle would split one of the surface's color samples. It may end on an odd column or row if the surface does, unless a mirror would blend that width | An `Offer { crop, place }` that will be accepted. The place moves left and up to its sample's corner, and the crop may lose its last column or row. It's none if no pixel would be left |

A fill checks the buffers too, and then checks its rectangle as a crop of the surface, with a `CropError`.

**Taking a fill's offer paints over neighboring pixels.** The offer grows outward to whole color samples, since a mask has to cover all that you asked for. On a `yuyv` surface, a fill of columns 3 and 4 is offered columns 2 to 5. So fill bars before you write the picture beside them.

If a surface was described plane by plane, a buffer doesn't fit if it's longer than both the one that described its plane, and that plane's stride times its rows. The error is `misfit(wrong_size(least, most))`, with the sizes that the plane takes. **Only a buffer's length can be checked, so a wrong stride in a buffer of an accepted length goes unnoticed.** Describe a new surface whenever your stride changes.

## Mirrors
Pass `mirrored: true` to exchange a picture's left and right. `convert`, `Repacker` and each of a surface's writes take it, and `OwnedFrame.mirrored` makes a copy to keep. This is a video call's self view.

```stet
import camera/repack { Frame, Repacker, Target }

fn main() {
  // 4x2 pixels of yuyv.
  capture: List<u8> = [1, 10, 2, 20, 3, 30, 4, 40, 5, 50, 6, 60, 7, 70, 8, 80]
  camera = Frame(capture, :yuyv, 4, 2)

  var self_view = Repacker(Target { layout: :nv12 }, mirrored: true)
  self_view.convert(camera, camera.whole(), picture => {
    Console.print("{picture.planes[0].row(0).map(byte => Int(byte))}")  // [4, 3, 2, 1]
  })
}
```

`stet run demo/self_view.stet` prints that picture beside the one that the other caller sees.

The crop is in the camera's own columns, and is cut first. Then its last column becomes the result's first. On a surface, the place is still the top left corner of the covered rectangle. A mirrored crop has no view, unless it's one pixel wide.

**A mirror refuses an odd width of 3 or more, unless one of the layouts is 4:4:4.** A target's samples start at the result's left edge, so such a mirror image would pair its pixels differently than the camera did, and blend their colors. You're offered the crop without its last column.

| Call | It fails with | Offer |
|-|-|-|
| `convert`, `Repacker` | `CropError.splits_color` | A crop that splits one of the camera's samples grows outward first, as it does without a mirror. It only loses a column if it then has such a width |
| `OwnedFrame.mirrored` | `CropError.splits_color` | Its crop is the whole frame. To take the offer, pass `frame.cropped(offer)` |
| A write | `PlaceError.splits_surface_color` | The column is dropped even at the surface's odd right edge |

So a mirrored 3x1 crop at (0, 0) of a 4x1 `nv12` frame is offered 4x1, and not 2x1. A mirrored write may take two offers, first for its crop and then for its place.

## Calls
| Call | What it does |
|-|-|
| `Frame(bytes, layout, width, height, stride)` | Describes a frame in one buffer. The stride is optional. It fails with a `FrameError` if there are too few bytes or too many |
| `Frame.from_planes(planes, layout, width, height)` | Describes a frame by a `PlaneBytes { bytes, stride }` for each plane. Use it if there are gaps between the planes. It ignores any bytes after a plane's last row, so it can't tell if your stride leaves out the camera's padding |
| `convert(frame, crop, target)` | Returns `:view(Frame)` or `:copied(OwnedFrame)`, and `.frame()` reads either. It fails with a `CropError` |
| `Repacker(target).convert(frame, crop, use)` | The same, but lends the frame to `use`, and returns what that does |
| `frame.cropped(crop)`, `frame.view_as(target)` | The two steps that never copy. `view_as` returns none if a view won't do |
| `OwnedFrame(frame, target)` | Always copies, so the result can outlive the camera's buffer. It has `frame()` and `into_bytes()` |
| `OwnedFrame.mirrored(frame, target)` | The same, with left and right exchanged. It fails with a `CropError` |
| `frame.pixel(x, y)`, `frame.planes[i].row(y)` | Read the picture, without the padding between rows |
| `frame.tight_bytes()` | Gives the whole picture as one run of bytes, or none if it isn't stored that way. A tight target's result always is |
| `plane.strided_bytes()`, `plane.stride` | Give a plane to code that steps over the padding itself |
| `Surface(bytes, layout, width, height, stride)`, `Surface.from_planes(planes, layout, width, height)` | Describe your own memory, just as for a frame and with the same errors |
| `surface.write(edit bytes, frame, crop, place)` | Writes the crop with its top left pixel at the place, even if a view would do |
| `surface.fill(edit bytes, rectangle, pixel)` | Gives a rectangle one brightness, U and V |
| `mirrored: true` | Goes last in `convert`, `Repacker(target)` or any write, and exchanges left and right |
| `write_two_planes`, `write_three_planes`, `fill_two_planes`, `fill_three_planes` | The same, for a surface that was described by two or three planes. They take a buffer for each, in the layout's order |

## Limits
- A copy may take at most 2^48 bytes, and a larger one panics. A smaller copy can still run the program out of memory, as a huge alignment can even for a small frame.
- Asking a plane for a row that it doesn't have panics, and so does asking a layout about a plane that it doesn't have. Both count from 0.
- Nothing can tell a wrong description that happens to fit its bytes. Nor does `Frame.from_planes` check that its planes are apart from each other.
- **ARM is untried.** The package has run on x86-64, with and without AVX-512, and in a review as JavaScript and as Wasm. There, Node 22 itself crashed on a large Wasm run, unless it was given `--no-turbo-fast-api-calls`.

## Speed
A copy or a write of 1 MiB or more is usually shared among the cores that the program may use, which `STET_CORES` limits. A smaller one stays on the caller's core, and so does any fill. The bytes are the same either way.

**A large one also stays on one core wherever Stet runs a parallel loop in order,** and then takes as long as with `STET_CORES=1`. That's inside `tasks.isolated`, a server's request or background work, an item of `tasks.workers`, `cores.compute` or `stet test`, and whenever no other core is idle. JavaScript and Wasm have only one core, and a picture of one or two rows is never divided. `stet doc CORES.rule` has Stet's rule.

On a Xeon with AVX-512, a `Repacker` turns a 1920x1080 frame from `yuyv` to `nv12` in 0.3 ms on one core, which is as long as it takes to copy the source. On four it takes 0.05 ms if the frame is in their caches, and 0.2 ms if it has just arrived. Writing four such cameras to a 4K wall takes 0.35 ms on four cores, where converting them into reused buffers takes 0.32 ms.

Mirroring is done in the same pass. At 1080p it typically adds about a tenth, where reversing `nv12` by hand adds 0.3 ms or more. The slowest pairs, which have a packed source, take twice as long as without it. An odd width or a narrow crop can take several times as long, and a crop that's under 16 pixels wide is mirrored without SIMD, which can be slower than reversing it by hand.

| To time | Run |
|-|-|
| Every pair of layouts | `stet build bench/main.stet -o tmp/bench && tmp/bench` |
| A camera wall | `stet build bench/wall.stet -o tmp/wall && tmp/wall` |
| A mirror, beside reversing by hand | `stet build bench/mirror.stet -o tmp/mirror && tmp/mirror` |
| A minute from each of three cameras, with each frame repacked four ways and every result read | `stet build bench/cameras.stet -o tmp/cameras && tmp/cameras` |

The last takes about 12 s on those four cores, and 5 s of that is the benchmark's own reading. Its peak is 204 MiB, of which the cameras' buffers are 167 and the results are 34.

Each kind of conversion is compiled into a loop of its own, and another for its mirror. So `stet add` takes about 35 s on four cores, the first build after it takes about 15 s, and a program grows by about 3 MB.

## What's proved, and what's only tested
Stet's prover checks claims in the source code for every possible input, where a test tries only some. What's proved below holds for every layout, size, stride, crop, target and place, and whatever a buffer held before. It holds with or without a mirror, unless it says otherwise.

### Proved
**The picture is right.**
- Each pixel from `convert` or `OwnedFrame` has the brightness that it had in the source.
- Each pixel has the rounded mean color of just those pixels of the crop that now share its sample. That's its exact color if the target's samples cover no more pixels than the source's.
- In a mirror, each pixel is as far from the left edge as it was from the crop's right edge, and the rows keep their order. No U or V is below the crop's lowest or above its highest.
- Mirroring twice gives back the crop's pixels, if all three layouts share color alike, as `nv12` and `i420` do.
- For a crop that `convert` accepts, a `Repacker` makes one such result to lend you. For any other, it fails as `convert` does.

**The bytes are as you asked.**
- Every result has the target's layout and spacing, and it's a view exactly when this page says that you get one.
- Every byte of a copy is settled by the crop's pixels, and its padding is zero. So a copy shows nothing of the source's padding, of what's outside the crop, or of an earlier frame.
- `tight_bytes` is the picture's samples and nothing else.
- Any copy's bytes, described as one buffer with its first stride, give the same picture. An aligned copy has the least first stride that holds a row and aligns every plane's stride.

**Writes and fills stay in their rectangle.**
- A written rectangle has the pixels that a copy of the crop would have, and a filled one has your brightness and color in every pixel. In both, a spare byte repeats its row's last brightness.
- No other byte of your buffers changes, and no other pixel's brightness or color.
- A call that's refused changes nothing.

**Just the right calls are refused.**
- `Frame` accepts a description exactly when the planes fit in its buffer in order, and no more than the last row's padding is left over. `Frame.from_planes` accepts one exactly when each plane's rows fit in its bytes, one after another. Each plane is then where the description puts it.
- A surface accepts exactly the descriptions that a frame does.
- Without a mirror, a crop is accepted exactly when it has pixels, is inside the frame and splits no shared sample. One that's inside the frame and splits a sample is offered a valid crop that holds it, and no valid crop has a nearer edge.
- A mirror also refuses just the widths that Mirrors above gives, and an offer of such a width loses its last column. A conversion accepts any crop that it offers.
- A write is accepted exactly when it passes the four checks in the table of its errors, and no mirror would blend its width. The checks are made in that order. Its offer of a place is the one that's described there, and is accepted.
- A fill is accepted exactly when its buffers meet the description and its rectangle is a valid crop of the surface. A refused rectangle gets that crop's error and offer.
- For both, a plane's buffer that's too long, as described above, doesn't meet the description.

**These calls don't panic.**
- Apart from the two panics under Limits, which are checked at run time, making, cropping, viewing, converting and reading a frame never panic. Nor do describing, writing and filling a surface.
- Only a huge frame or alignment makes a copy too large.

`stet add` still counts about 50 unproved guards, because it doesn't run the proofs that rule them out. `stet prove deps` does, and takes some minutes.

### Where the proofs stop
- They take the layouts' definitions as given. Those are the table in src/layout.stet, and the positions of the samples in src/proof_only/picture.stet.
- A view's pixels are proved, but not what's between its rows or in a spare byte.
- A `Repacker`'s conversion is proved, but handing the result to your closure is only tested. Its own few lines around the conversion are proved only with this project's closures, and aren't proved never to panic.
- They're about the source code, and not the machine code. They suppose that memory doesn't run out.

### Only tested
- The tests check that those definitions are the real layouts. Each is read from an example that was worked out by hand, and all 256 pairs are compared with a plain model that takes only the layouts' names from the package.
- The optimized vector code is compared with a plain version, with and without AVX-512, and with and without a mirror. That's done at every width up to 520, on a frame that's large enough for several cores, and for three of the pairs on an 8K frame. Where a mirror refuses the width, its offer is compared. Each of those is also copied into a used buffer, both tight and aligned, and written into a used surface.
- A 4K wall is written in every order and then filled, and a 1080p frame is mirrored twice. Both are done on one core and on several.
- A write makes no copy of the picture.
- A `Repacker` keeps its buffer even if your closure fails, and returns your closure's answer.
- Only tests check which `FrameError` or `BufferError` you get, that a surface's `FrameError` is a frame's, whether a crop is called `empty` or `outside_frame`, and the wording of any error.

## The folders
| Path | What's there |
|-|-|
| repack.stet | It has all that a program can import, and is the place to start reading |
| src/ | This is the code. A conversion goes from repacked.stet to owned.stet, and a write from surface.stet to window.stet. Both then go through bands.stet, which shares the work among cores, to strips.stet, which has the vector loops. A module's own small tests are beside it |
| src/proof_only/ | These files spell out what the claims mean, and have lemmas. None of it is compiled. Some of it looks like a copy of the code, and is kept apart so that one slip can't change both |
| proofs/ | `stet prove` saves its slowest proofs here |
| tests/ | The .tests files test the package from outside, each on the subject that its first line gives. The .stet files are programs that check the optimized code |
| test/ | These scripts build and run those programs |
| bench/ | These programs time the package, as Speed above says |
| demo/ | These three examples are whole programs that you can run |

To check a change, run `stet prove --thorough`, and then `stet test --thorough --scripts`. NOTES.md has the rules that must always hold.
