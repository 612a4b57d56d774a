# Notes

## Open questions
- **What is a "visit of the parade"?** The route passes each block once, so a visit is taken to be
  one whole parade. Marching again is a new visit, and everyone can cheer again.

## What must always hold
1. Every beam leaves its panel as it would a mirror, given where the sun is.
2. A beam stops at the first thing it hits, and nobody behind that is lit.
3. A panel in shadow throws no light.
4. Nobody cheers twice in one parade.
5. A passing flash gets a cheer. A steady glare gets a squint, and never a cheer.
6. The march keeps a steady pace unless a drummer is dazzled, and it always reaches the end.
7. The map at the end counts every cheer once, in the block where it was given.
