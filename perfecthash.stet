// Builds minimal perfect hashes: functions that give each key of a fixed set its own slot.

pub module
