# The Sound of a Leak

A terminal game about guiding beavers that build wherever they hear running water.
