# Notes

## Open questions about the spec
- **What if the pool is itself too small to draw?** It gets a strip one pixel thick, which may be more
  than its share. Pooling it with larger siblings instead could hide a whole faculty behind one
  tiny award. So a pool can hold a single award, or only awards of zero.
- **Are two rows with the same names one award?** They stay two, since the office wants to see every
  award. Groups with the same name and the same parent are one group.
- **How large can a picture be?** The spec says one screen. Each side can be up to 16,384 pixels.

## Rules that must always hold
1. Every pixel belongs to exactly one final rectangle.
2. Children exactly fill their parent, with no border or gap between them.
3. No award vanishes: each is drawn or pooled with its siblings, once, and the totals are exact.
4. An award that's large enough to draw is never pooled, and its area follows its amount.
5. A label appears only if it fits completely: inside its rectangle, uncut, and under no other label.
6. The index describes the picture that was drawn.
7. A budget that can't be read exactly is refused, and is never overwritten.
