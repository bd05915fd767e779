// How an enlargement is drawn. To tell them from the sprite's pixels, a picture's are called dots.

// The dots across one pixel. At the most, a pixel printed at 300 dots an inch is nearly a yard
// wide.
pub type Scale = Int where 1 <= it <= max_scale

pub const max_scale = 10_000

// Whether colors mix in the dots that a border passes through.
pub type Softening = on | off

pub data Style { scale: Scale, softening: Softening }
