// A plan moves a ship from cell to cell. This smooths that into curves, and turns the ship's head.
import math { tau }
import shading { Vec2, abs, modulo, sin }
import ../chart/places
import ../rules/plan { Plan }
import ./voyage { Voyage, notice }

// `heading` is an angle from east toward south, and `speed` is in cells a tick.
pub data Pose { at: Vec2, heading: F32 = 0, speed: F32 = 0 }

// An average of the cells that the ship is in around this time, with the nearest counting most.
pub fn place_at(plan: Plan, time: F64) -> Vec2 {
  tick = time.floor().to_int_clamped()
  var sum = Vec2.zero()
  for near in tick - notice + 1..=tick + notice {
    sum += places.center(plan.cell_at(near)) * (F32(notice) - abs(F32(F64(near) - time)))
  }

  sum / F32(notice * notice)
}

// Brings the pose up to this time, which is `ticks` later than it was.
pub fn Pose.follow(edit self, voyage: Voyage, plan: Plan, time: F64, ticks: F32) {
  @at = place_at(plan, time)
  ahead = (place_at(plan, time + 3.0) - place_at(plan, time - 1.0)) / 4
  @speed = ahead.length()

  if @speed > 0.02 {
    @turn_toward(ahead.y.atan2(ahead.x), ticks * min(0.1 + @speed, 0.4))
  } else if voyage.stage is :unloading | :moored {
    @turn_toward(voyage.port.inland.y.atan2(voyage.port.inland.x), ticks * 0.15)
  } else {
    // A ship at anchor sheers gently about.
    @heading += sin(F32(time % 3600.0) * tau / 90 + F32(voyage.id % 100)) * min(ticks, 8) * 0.012
  }
}

fn Pose.turn_toward(edit self, heading: F32, share: F32) {
  @heading += (modulo(heading - @heading + tau / 2, tau) - tau / 2) * min(share, 1)
}

test "a ship starts from the middle of its cell, and keeps close to its track" {
  plan =
    Plan.along(10, [0, 0, 1, 1, 2, 2, 3, 3, 195, 195, 387, 387, 579]) else panic("it has a gap")
  expect (place_at(plan, F64(10 - notice)) - places.center(0)).length() < 0.001
  expect (place_at(plan, F64(plan.end() + notice)) - places.center(579)).length() < 0.001
  for tick in 0..40 {
    expect (place_at(plan, F64(tick)) - places.center(plan.cell_at(tick))).length() < 1
  }
}
