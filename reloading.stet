// Migrates a running game's objects to edited record definitions.

pub module
