# Pixel Outline Tracer

Turns a grid of labeled cells into nested outlines along the cell edges. See SPEC.md.
