# Notes

## Open questions
- **How independent is independent?** Measured directions are never exactly in one plane, and ones
  that nearly are would turn noise into relief. So three directions count as independent when, at
  length 1, they span a box with a volume of at least 0.05. Two lamps at right angles then need a
  third about 3° out of their plane.
- **May a pixel be unknown for other reasons?** SPEC.md only says when it must be. Here it's also
  unknown when its samples contradict each other and nothing shows which are right, or when they
  describe a surface that faces away from the camera. Either would otherwise be invented relief.

## Rules that must always hold
1. A pixel with fewer than three usable, independent light directions is unknown.
2. An unknown pixel is never given relief: it has no slope, and looks the same under every light.
3. The reported count of unknown pixels equals the number marked.
4. Shadows and glints don't bend the relief, and a clean, well-lit pixel gets its true slope and
   color.
5. Rendering never changes the photographs, the padding between rows, or anything past the last row.
6. A wrong size or a meaningless light is refused. It doesn't crash the exhibit or leave half a frame.
