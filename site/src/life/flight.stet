// A bird's arc from one perch to another.
import shading { Vec2, mix, saturate, vec2 }

// `scale` is how large things look there.
pub data Perch { at: Vec2, scale: F32 }

// The distance in a bird's own units, so that the far terraces are no quicker to cross.
pub fn Perch.distance_to(self, other: Perch) -> F32 {
  (other.at - @at).length() * 2 / (@scale + other.scale)
}

// A curve that's pulled toward `peak`.
pub data Arc { from: Perch, peak: Vec2, to: Perch }

// `lift` is how far the curve bows, as a share of its length. It always bows upward.
pub fn Arc.new(from: Perch, to: Perch, lift: F32) -> Arc {
  span = to.at - from.at
  upward = span.perpendicular() * (if span.x > 0 { -1 } else { 1 })
  Arc { from, peak: from.at + span / 2 + (upward + vec2(0, -40)) * lift, to }
}

// In these three, `progress` runs from 0.0 to 1.0.
pub fn Arc.point(self, progress: F32) -> Vec2 {
  @from.at.mix(@peak, progress).mix(@peak.mix(@to.at, progress), progress)
}

pub fn Arc.heading(self, progress: F32) -> Vec2 {
  (@peak - @from.at).mix(@to.at - @peak, progress).normalize_or_zero()
}

pub fn Arc.scale(self, progress: F32) -> F32 { mix(@from.scale, @to.scale, progress) }

pub data Flight { arc: Arc, start: F64, seconds: F32 }

pub fn Flight.end(self) -> F64 { @start + @seconds }

pub fn Flight.progress(self, time: F64) -> F32 { saturate(F32(time - @start) / @seconds) }
