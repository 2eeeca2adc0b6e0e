# Reviews

## 2027-01-07, after mirrors were added
**No bug was found.**

### What was tried
All of it was done from a separate program that added the package.
- 1.8 million random cases over all 256 pairs, three in four of them mirrored, against a new byte-by-byte model that takes only the layouts' names from the package. Each went through `convert`, a used `Repacker`, an `OwnedFrame` in a used buffer, and a write to a surface of noise. They varied the crop, place, strides, spacing and number of buffers, and ran with and without AVX-512. About 8,000 were of 350,000 pixels or more, from 1 pixel wide to 1 row high.
- The same model on 7,680 cases as JavaScript, and 51,456 as Wasm. Node 22 itself crashes on the large Wasm run, unless it's given `--no-turbo-fast-api-calls`. ARM wasn't tried.
- The ticket's conversions and write in cases 1 to 5, and README.md's four examples.
- Sizes, strides, crops and places from the least Int to the greatest, with no panic. A mirrored 66002x66001 frame of 6.5 GB, sampled in every row. 400 large mirrors from a parallel loop.
- Mirroring a buffer onto itself, which doesn't compile.
- Callers from before mirrors that pass `convert`, `Repacker.new` or `OwnedFrame.new` as a function. They need no edits.
- Every pair's time without a mirror, beside the package from before mirrors. The typical pair is the same, and single pairs differed both ways, on a noisy machine. A mirrored 1080p nv12 picture takes about half as long as reversing by hand on one core, and about a tenth as long on four.
- `stet release` of an importer, and `stet prove deps`, which passed in 7 minutes.

### For the owner to decide
README.md or NOTES.md names each of these gaps. They were all seen, and could hurt a user.
1. **A mirrored odd width blends colors, with no warning.** SPEC.md says that color stays exact when only its order differs. The 3x1 nv12 frame `1 2 3, 0 0 200 200` mirrors to nv12 as `3 2 1, 100 100 0 0`, and no pixel had the color 100. Mirroring that again gives `1 2 3, 50 50 100 100`. The whole row is blended, and not just its edge. No nv12 answer is exact here, so the choice is between this and a refusal. It's the open question in NOTES.md.
2. **A strided view still holds what was cropped off.** Crop the left 2x2 of the 4x2 nv12 frame `1 2 201 202, 3 4 203 204, 10 20 30 40`, for a strided nv12 target. The first plane's `strided_bytes` is `1 2 201 202 3 4`. That matters if the crop is there for privacy, and the bytes are sent on. Likewise the 1x1 yuyv frame `1 10 99 20` keeps its padding byte 99 in a strided view's `row`, even with a mirror.
3. **`from_planes` takes undeclared padding for picture.** The 2x2 yuyv bytes `1 10 2 20 99 99 99 99, 3 30 4 40 99 99 99 99` are accepted with a stride of 4, and the second row is read as `99 99 99 99`. `Frame` refuses a buffer with that much left over. `from_planes` also accepts the same bytes for two planes.
4. **An aligned view may have a stride that isn't aligned.** A 6x2 nv12 frame with strides of 8 and 6 is returned as it is for `:aligned(8)`, since its color plane has one row. An encoder that checks strides would refuse it.
5. **A huge alignment uses up memory.** A 2x2 frame as nv12 with `:aligned(1 << 30)` took 3 GiB and 3.5 s. That matters if the alignment comes from outside the program.
6. **A surface's offer ignores the mirror.** A mirrored 3x1 i444 crop with the brightness `1 2 3` is refused at (0, 0) of an 8x1 yuyv surface. Taking the offer writes `2 1`, and not `3 2`. So the picture loses its left column and moves left, where one without a mirror loses its right column and stays put.
7. **A mirror under 16 pixels wide has no SIMD,** though the ticket asks for it. At 9x4000, packed to packed took about 25 times as long as without a mirror, which is still under 0.1 ms.

## 2027-01-07, a second look at what that review left out
**No bug was found.**

### What was tried
All of it was done from separate programs that added the package, on an AMD processor.
- Fills, writes and their refusals, called from C through a small wrapper, against a new model. 600,000 random cases over all 256 pairs ran with and without AVX-512, from four threads at once. Each plane began or ended at a page that can't be touched, and the source was read-only. Another 20,000 ran under Valgrind, and some large ones after a fork. No byte was wrong, and nothing faulted.
- 100,000 chains of eight conversions, each from the last one's view or copy, with random crops, offers, spacings and mirrors. They ran in a plain build, and with `--min` and `--dev`. Each copy's bytes were also described again with `Frame`, which read them rightly or refused them.
- A large mirror in a canceled task, after a deadline, in `tasks.isolated` and from `cores.map`. Each gave the whole picture.
- One `Repacker` for 500,000 crops of changing size, among refused crops and closures that fail. Its program peaked at 21 MiB, as it did for 10,000.
- A closure that fails with a `CropError` of its own. Catching `:splits_color` around that `Repacker` call doesn't compile, so the closure's offer isn't taken for the camera's. An importer with such a closure still proves and releases.
- A mirror beside reversing by hand, for all 256 pairs, and not just for nv12 targets. The bytes were the same at 1080p and 640x480. For the times, see 9.
- ARM still wasn't tried, since this toolchain couldn't build for it.

### For the owner to decide
These were all seen. Their numbers go on from the list above.

8. **A large copy doesn't always use several cores,** though README.md gives no exception. Mirroring 1080p yuyv to nv12 took 0.03 ms from `main`, and 0.09 ms inside `tasks.isolated`, as it does with `STET_CORES=1`. That's Stet's rule for parallel loops, and `stet doc CORES` says that it holds in a server's request too.
9. **On one core, some mirrors aren't "well ahead" of reversing by hand.** At 1080p, yuyv to i420 took 0.10 ms, and converting and then reversing each row in a `simd fn` took 0.12. Without AVX-512, nv12 to i444 took 0.19 ms beside 0.21. Every pair was ahead at that size, and by more than twice on four cores. A crop under 16 pixels wide can be behind: 14x20000 yuyv to nv12 took 0.44 ms beside 0.28.
10. **A fill's offer paints over its neighbors.** It grows outward as a crop's does, which loses nothing for a read but does for a fill. On an 8x1 yuyv surface with the brightness `1 2 3 4 5 6 7 8`, filling 2x1 at (3, 0) with 16 is refused. Taking the offer gives `1 2 16 16 16 16 7 8`.
11. **A surface of several planes accepts buffers with a wider stride,** which is 3 again, for writes. Describe 2x2 nv16 with strides of 2, and then lend it two 8-byte buffers of 77s whose stride is 4. Writing the brightness `1 2, 3 4` succeeds and gives `1 2 3 4 77 77 77 77`, so the second row lands in the padding. A surface in one buffer refuses the like.
12. **An aligned copy's color stride may not be in proportion to its first.** 800x200 as i420 with `:aligned(64)` has the strides 832, 448 and 448, where a frame in one buffer has 832, 416 and 416. `Frame` refuses its `into_bytes()`, and an encoder that takes one stride and halves it would read the wrong colors.

## 2027-01-07, what the owner decided
Gaps 1, 11 and 12 are mended, though a wrong stride in a buffer of an accepted length still goes unnoticed. Gaps 8 and 10 stay, and README.md warns of them.
