// Hunger, which is measured in the same way for a mother and for her chicks.

pub const most = 100
pub const fig_worth = 12

// A bird is underfed from the first of these, and in danger from the second.
pub const underfed = 50
pub const starving = 85

pub type Hunger = Int where 0 <= it <= most

pub fn after_fig(hunger: Hunger) -> Hunger { max(hunger - fig_worth, 0) }

pub fn after_second(hunger: Hunger, appetite: u8) -> Hunger { min(hunger + appetite, most) }
