# Album pages without cropping

A command that sizes photos in nested rows and columns, so that they fill album pages with even gaps
and keep their shapes.
