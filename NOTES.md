# Notes

## Rules that must always hold
1. A result shows just the pixels of the crop, each with the brightness that it had. In a mirror, left and right are exchanged. Row padding, and whatever is outside the crop, never shows up in the picture.
2. Mirrored or not, every pixel keeps its exact color if the target's samples cover no more pixels than the source's. An averaged sample is the rounded mean of just the samples that it replaces.
3. A crop or a place that would split a shared color sample is refused. So is a mirror of an odd width of 3 or more, if both layouts share color across. No other crop inside the frame is refused, and no other place inside the surface.
4. A crop that would split a sample is offered the nearest one that wouldn't. A conversion accepts the crop that it offered, and a write accepts the place and the crop that it offered together.
5. A conversion gives a view when the existing bytes will do, and a view always has the layout and spacing that were asked for.
6. Bytes that are too few for their description are refused, and not read as a wrong picture. So are too many, in a frame or a surface that's described as one buffer. On a surface that's described plane by plane, a write or a fill refuses a buffer that's longer than both the one that described its plane, and that plane's stride times its rows.
7. A write gives its rectangle exactly the pixels of a copy of the crop, whatever the surface held before. A write or a fill changes no byte outside its rectangle, apart from the spare byte of an odd packed row that it ends, and no other pixel's color. One that's refused changes nothing.
8. Any copy's bytes, described as one buffer with its first stride, give the same picture.

## Other rules that a user would notice
- A shared sample covers its pixels evenly. Resampling has no filter for color siting or interlacing.
- Without a mirror, only the source's sharing limits a crop. The target's samples are laid out from the crop's corner.
- A crop may end on an odd column or row if the frame ends there too.
- A crop that's empty or reaches outside the frame is refused with no offer.
- A copy repeats the last pixel's brightness in the spare byte of an odd packed row.
- A copy for a strided target has no padding.
- In one buffer, the color planes' strides are in proportion to the first plane's, rounded up, and are never less than their rows.
- An alignment may be any u32 above 0.
- Strides can't be negative, so a bottom-up frame is refused.
- If one plane's buffer is too short and another's is too long, the refusal names the short one.
- The column that an offer drops is the crop's last, which in a mirror would have been the result's first.
