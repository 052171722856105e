// Rounds floats to whole numbers. The ranges of a log's numbers and of the options keep them
// finite.

pub inline fn down(x: F64) -> Int { x.floor().to_int() else panic("this is finite") }

pub inline fn up(x: F64) -> Int { x.ceil().to_int() else panic("this is finite") }

pub inline fn nearest(x: F64) -> Int { x.round().to_int() else panic("this is finite") }
