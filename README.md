# One Picture, Many Crops

A TCP server that chooses crops and caption positions for many picture shapes at once.
