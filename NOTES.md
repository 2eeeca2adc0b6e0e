# Notes

## Open questions about the spec
1. Which offer is right for a mirrored crop of odd width that also splits one of the source's samples? Take 3x1 at (0, 0) of a 4x1 nv12 frame, mirrored to nv12. For now it's offered 4x1, as it is without a mirror, and not 2x1. That keeps every pixel that was asked for, and just dropping a column wouldn't mend a crop that starts at (1, 0).

## Rules that must always hold
1. Every pixel keeps its brightness.
2. Mirrored or not, every pixel keeps its exact color if the target's samples cover no more pixels than the source's. An averaged sample is the rounded mean of just the samples that it replaces.
3. A crop that would split a shared color sample is refused, and I'm offered the nearest one that wouldn't. So is a mirrored crop whose width is odd and 3 or more, if both layouts share color across. No other crop inside the frame is refused, and a conversion accepts the crop that it offered.
4. Row padding, and whatever is outside my crop, never shows up in my picture.
5. I get a view when the existing bytes will do, and a view always has the layout and spacing that I asked for.
6. Bytes that are too few for their description are refused, and not read as a wrong picture. So are too many, in a frame or a surface that's described as one buffer. On a surface that's described plane by plane, a write or a fill refuses a buffer that's longer than both the one that described its plane, and that plane's stride times its rows.
7. A write or a fill changes no byte outside its rectangle, apart from the spare byte of an odd packed row that it ends, and no other pixel's color. One that's refused changes nothing.
8. The written pixels are exactly those of a copy of the crop, whatever the surface held before.
9. A place that would split a shared color sample is refused, and so is a mirrored width that rule 3 refuses. No other place inside the surface is refused, and a write accepts the place and crop that it offered together.
10. A mirrored picture shows just the pixels of my crop, with left and right exchanged.
11. A call that doesn't ask for a mirror has the answer and the speed that it would have if there were no mirrors.
12. Any copy's bytes, described as one buffer with its first stride, give the same picture.

## Other rules that a user would notice
- The layouts are the sixteen usual 8-bit ones. A sample that four pixels share covers a 2x2 block, so there's no 4:1:1.
- A shared sample covers its pixels evenly. Resampling is a plain repeat or a plain average, with no filter for color siting or interlacing.
- Without a mirror, only the source's sharing limits a crop. The target's samples are laid out from the crop's corner.
- The nearest valid crop has each splitting edge moved outward, so it holds every pixel that was asked for. A mirror's offer may then lose its last column.
- A crop may end on an odd column or row if the frame ends there too.
- A crop that's empty or reaches outside the frame is refused with no offer.
- At an odd right or bottom edge, an average is of just the samples that are there.
- A packed row of odd width has a spare brightness byte. A copy repeats the last pixel's there. In a camera's frame it's padding, so that frame has no `tight_bytes`, and is copied for a tight target. Its `row` and its other views keep the byte.
- A strided or aligned view may hold bytes that aren't picture. Its `strided_bytes` has the padding and the cropped-off pixels between its rows, so such a view doesn't hide what a crop leaves out.
- `:aligned(n)` only promises where rows start. A view's plane of one row keeps the camera's stride, even if that isn't a multiple of n.
- A copy's padding is zero, and a copy for a strided target has none.
- In one buffer, the color planes' strides are in proportion to the first plane's, rounded up. The very last row may lack its padding.
- `from_planes` ignores any bytes after a plane's last row. So a stride that leaves out the padding is accepted, and the padding is taken for picture.
- A frame that's made from several planes is always copied for a tight target, even if they happen to be adjacent.
- An alignment may be any u32 above 0, so a huge one can make a small frame use up memory. A copy of more than 2^48 bytes panics, and isn't a `CropError`.
- Strides can't be negative, so a bottom-up frame is refused.
- A surface is described as a frame is, with the same errors. It doesn't hold its memory, so each write or fill is given the buffers. Ones that don't meet the description are refused before anything else is checked.
- If one plane's buffer is too short and another's is too long, the refusal names the short one.
- A write checks its crop against the frame, then that it lands inside the surface, and then that it splits none of the surface's samples. Nothing is clipped or scaled, and it may end on an odd column or row if the surface ends there too.
- A place that splits a sample is offered that sample's corner. If the right or bottom edge would still split one, the offered crop loses its last column or row, and if no pixel would be left, there's no offer.
- A write or a fill that reaches the right edge of a packed surface of odd width repeats each row's last brightness in its spare byte.
- A fill's rectangle is checked as a crop of the surface, with the same errors and offer. It changes just the bytes that a write of that rectangle would.
- A crop is in the camera's columns, and is cut before it's mirrored. The target's samples are laid out after that, from the result's left edge.
- The column that an offer drops is the crop's last, which in a mirror would have been the result's first.
- A mirrored crop is always copied, unless it's one pixel wide. That's its own mirror image, so it gets a view whenever it would without a mirror.
