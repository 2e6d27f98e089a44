# reloading

Migrates a running game's objects to edited record definitions, and repairs every link, even one
that points into the middle of another object.
