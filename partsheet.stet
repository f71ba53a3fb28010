// Turns the stages of a filter design into a sheet of parts that can be ordered.

pub module

must be proved
