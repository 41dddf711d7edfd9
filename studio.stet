// Rehearses wheeled camera moves with trailing cables.

pub module
