// How exact a mouse or a finger has to be, in the screen's pixels.

// A press takes hold of the nearest thing in the grove that's this close.
pub const mouse_reach = 16.0
pub const finger_reach = 22.0

// A press that moves less than this is a click, in the grove or on the timeline.
pub const least_drag = 4.0

// In open sky it has to move further, so that a slip hangs no net.
pub const least_new_net = 14.0
