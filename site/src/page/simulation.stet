// The forest that's on the page. Only a var's own file can change it, so the clock and the tools
// go through these functions.
import ../life/forest { Feeding, Forest }
import ../life/stranglers { Sowing }

pub var forest = Forest.new(1)

pub fn advance(seconds: F64) { @forest.advance(seconds) }

pub fn stand_still(seconds: F64) { @forest.stand_still(seconds) }

pub fn ripen(tree: Size) { @forest.ripen(tree) }

pub fn strip(tree: Size) { @forest.strip(tree) }

pub fn sow(nest: Size) -> Sowing { @forest.sow(nest) }

pub fn feed(nest: Size) -> Feeding { @forest.feed(nest) }
