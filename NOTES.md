# Notes

## Open questions about the spec
- **Which layouts?** The spec names none. The package has the sixteen usual 8-bit ones, in 4:2:0, 4:2:2 and 4:4:4. "Shared among four pixels" is read as a 2x2 block, so there's no 4:1:1.
- **Which valid crop is nearest?** An edge that splits a sample is one pixel from a valid place on either side. The offer moves it outward, so that it holds every pixel that was asked for.
- **Where does a shared sample sit?** It's taken to cover its pixels evenly, so resampling is a plain repeat or a plain average, with no filter for color siting or interlacing.
- **May a view hold bytes that aren't picture?** A strided or aligned one does: `strided_bytes` has the padding and the cropped-off pixels between its rows, and an odd packed `row` has its spare byte. That matters if a crop is meant to hide something. The alternative is to copy those frames.
- **Should `from_planes` refuse extra bytes, as `Frame` does?** It ignores them, since a driver's buffer is often longer than its rows. So a stride that leaves out the camera's padding is accepted, and the padding is read as picture. Refusing would make callers cut each plane to size.
- **Should `:aligned(n)` also promise a stride that's a multiple of n?** It only promises where rows start, so a view's plane of one row keeps the camera's stride. The alternative is to copy that frame.
- **Should an alignment have a limit?** Any u32 above 0 is taken, so a huge one can make a small frame use up memory, or panic. The alternative is a limit, or an error.

## Rules that must always hold
1. Every pixel keeps its brightness.
2. When only the order of the samples changes, every pixel keeps its exact color. A repeated sample is exact too, and an averaged one is the rounded mean of just the samples that it replaces.
3. A crop that would split a shared color sample is refused, and I'm offered the nearest one that wouldn't. No other crop inside the frame is refused.
4. Row padding, and whatever is outside my crop, never shows up in my picture.
5. I get a view when the existing bytes will do, and a view always has the layout and spacing that I asked for.
6. Bytes that are too few for their description are refused, and not read as a wrong picture. So are too many, in a frame that's described as one buffer.

## Other rules that a user would notice
- Only the source's sharing limits a crop. The target's samples are laid out from the crop's corner.
- A crop may end on an odd column or row if the frame ends there too.
- A crop that's empty or reaches outside the frame is refused with no offer.
- At an odd right or bottom edge, an average is of just the samples that are there.
- A packed row of odd width has a spare brightness byte. A copy repeats the last pixel's there. In a camera's frame it's padding, so that frame has no `tight_bytes`, and is copied for a tight target. Its `row` and its other views keep the byte.
- A copy's padding is zero, and a copy for a strided target has none.
- In one buffer, the color planes' strides are in proportion to the first plane's, rounded up. The very last row may lack its padding.
- A frame that's made from several planes is always copied for a tight target, even if they happen to be adjacent.
- A copy of more than 2^48 bytes, as a huge alignment can make it, panics. It isn't a `CropError`.
- Strides can't be negative, so a bottom-up frame is refused.
