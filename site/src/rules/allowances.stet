import json { Json }
import ./towel { Percent }

// What the mill allows for on every style.
pub data Allowances {
  // How much longer a ground thread is than the cloth, because it bends round the weft.
  take_up: Percent = 8,
  // How much narrower the cloth is than it was in the reed.
  draw_in: Percent = 5,
  // Extra yarn to buy, for what's lost in warping, sizing and weaving.
  warp_waste: Percent = 3,
  weft_waste: Percent = 2,
  // How far from its target a towel's weight may be, where whole threads can't hit it exactly.
  tolerance: Percent = 3,
}

pub Allowances is Json

// A Percent counts in tenths, so this many of its units make the whole.
pub const whole = 1000
