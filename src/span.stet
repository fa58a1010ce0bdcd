// Places in the source.

must only panic explicitly

// The bytes of the source from `start` up to but not including `end`.
pub data Span { start: Size, end: Size }
