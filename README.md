# cushion-map

Draws nested budgets as rectangles shaded like cushions.
