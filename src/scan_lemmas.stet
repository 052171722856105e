// Why the vector scan finds the best box.
part of boxes

// A box that's dimmer than the rest of the fold, and reaches the floor.
spec fn matters(dimming: i32, inside: i32, total_weight: i32, floor: F32) -> Bool {
  dimming > 0
    and 0 < inside < total_weight
    and power(dimming, inside, total_weight -% inside) >= floor
}

// The margin is more than the product and the quotient can differ by in rounding.
proof fn skipping_is_safe(dimming: i32, inside: i32, outside: i32, floor: F32) {
  require dimming > 0, inside > 0, outside > 0, power(dimming, inside, outside) >= floor

  claim may_reach(dimming, inside, outside, floor * rounding_margin)

  products_keep_order(F32(dimming) * F32(dimming).abs(), F32(inside), F32(outside), floor)
}

proof fn products_keep_order(square: F32, inside: F32, outside: F32, floor: F32) {
  require 1.0 <= square <= 1e19, 1.0 <= inside <= 3e9, 1.0 <= outside <= 3e9
  require square / (inside * outside) >= floor

  claim square > floor * rounding_margin * inside * outside

  prove square / (inside * outside) <= 2e19

  if floor >= 1e-20 {
    prove floor * inside * outside <= 1.00001 * square
    prove floor * rounding_margin * inside * outside <= 0.99995 * square
  } else if floor >= 0.0 {
    prove floor * rounding_margin * inside * outside < 0.5
  } else {
    prove floor * rounding_margin <= 0.0
    prove floor * rounding_margin * inside <= 0.0
    prove floor * rounding_margin * inside * outside <= 0.0
  }
}

spec fn is_challenged(
  before: Leads,
  after: Leads,
  k: Int,
  dimming: i32,
  inside: i32,
  total_weight: i32,
  floor: F32,
  number: u32,
  left: i32,
) -> Bool {
  require 0 <= k < lanes

  box_power = power(dimming, inside, total_weight -% inside)
  is_kept = identical(after.powers[k], before.powers[k]) and after.numbers[k] == before.numbers[k]
  is_taken = k < left
    and box_power > before.powers[k]
    and identical(after.powers[k], box_power)
    and after.numbers[k] == number
  is_taken
    or (is_kept
      and not (k < left
        and matters(dimming, inside, total_weight, floor)
        and box_power > before.powers[k]))
}

// What one scan is given.
spec data Scene {
  bins: List<Tally>,
  count: Int,
  padded: Int,
  widths: List<Width>,
  total_weight: i32,
  floor: F32,
}

spec fn Scene.is_box(self, number: Int, box_power: F32) -> Bool {
  @padded > 0
    and number >= 0
    and number % @padded < @count
    and number / @padded < @widths.size
    and identical(
      box_power,
      power_at(@bins, number % @padded, @widths[number / @padded], @total_weight),
    )
}

spec fn Scene.is_behind(self, leads: Leads, which: Int, at: Int) -> Bool {
  require 0 <= which < @widths.size, 0 <= at

  width = @widths[which]
  if matters(
    wrapped(dimming_of(@bins, at, width)),
    wrapped(weight_of(@bins, at, width)),
    @total_weight,
    @floor,
  ) {
    power_at(@bins, at, width, @total_weight) <= leads.powers[at % lanes]
  }
}

// Each lane has a real box or none, and it's as good as any before this width and start.
spec fn Scene.is_led_by(self, leads: Leads, which: Int, at: Int) -> Bool {
  (every k in 0..lanes {
    leads.powers[k] == 0.0
      or (leads.powers[k] > 0.0 and @is_box(leads.numbers[k] + k, leads.powers[k]))
  })
    and every earlier in 0..@widths.size, start in 0..@count {
      if earlier < which or (earlier == which and start < at) { @is_behind(leads, earlier, start) }
    }
}

proof fn one_more_vector(
  scene: Scene,
  before: Leads,
  after: Leads,
  dims: [i32; lanes],
  insides: [i32; lanes],
  which: Int,
  at: Int,
) {
  require 0 <= which < scene.widths.size, 0 <= at, at % lanes == 0, at + lanes <= scene.padded
  require which * scene.padded + at <= u32.max_value(),
    i32.min_value() <= scene.count - at <= i32.max_value()
  require scene.is_led_by(before, which, at)
  require every k in 0..lanes {
    if at + k < scene.count {
      insides[k] == wrapped(weight_of(scene.bins, at + k, scene.widths[which]))
        and dims[k] == wrapped(dimming_of(scene.bins, at + k, scene.widths[which]))
    }
  }

  require every k in 0..lanes {
    is_challenged(
      before,
      after,
      k,
      dims[k],
      insides[k],
      scene.total_weight,
      scene.floor,
      u32(which * scene.padded + at),
      i32(scene.count - at),
    )
  }

  claim scene.is_led_by(after, which, at + lanes)

  prove every k in 0..lanes {
    after.powers[k] == 0.0
      or (after.powers[k] > 0.0 and scene.is_box(after.numbers[k] + k, after.powers[k]))
  }

  prove every earlier in 0..scene.widths.size, start in 0..scene.count {
    if earlier < which or (earlier == which and start < at + lanes) {
      scene.is_behind(after, earlier, start)
    }
  } by {
    k = start % lanes
    prove before.powers[k] <= after.powers[k]
  }
}
