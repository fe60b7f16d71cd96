// Compares the vector code with the proved rule, applied a block at a time.
import random { Rng }
import ./material { Around, Material }
import ./reference { brighter, choose, falling, light_among, minus }

type Case { strip: Strip, setting: Setting, materials: List<Material> }

// A few bright blocks in the dark make light run far, and many make it cross.
fn any_strip(edit rng: Rng) -> Strip {
  density = [0.0, 0.05, 1.0][rng.below(3)]
  var strip = [dark; 32]
  for edit light in strip {
    if rng.chance(density) { light = Light { bits: u16(rng.below(1 << 16)) } }
  }

  strip
}

fn Case.new(seed: Int) -> Case {
  var rng = random.new(seed)
  s = List.filled_by(8, _ => any_strip(edit rng))
  materials = List.filled_by(32, k => {
    (tint, glow) = (s[0][k], s[1][k])
    glass = Material.absorbing(tint.sky(), tint.red(), tint.green(), tint.blue())
    glass.glowing(glow.red(), glow.green(), glow.blue())
  })

  setting = Setting { above: s[2], below: s[3], flanks: s[4], ends: ends_of(s[5], s[6]) }
  Case { strip: s[7], setting, materials }
}

fn Case.tints(self) -> Tints {
  var tints = Tints { glow: [dark; 32], absorbed: [dark; 32] }
  for k, it in @materials { (tints.glow[k], tints.absorbed[k]) = (it.glow, it.absorbed) }
  tints
}

fn Case.spread(self, start: Strip) -> Strip {
  tints = @tints()
  spread(start, @setting, proof_only(tints), light => tints.admit(light))
}

fn Case.withdraw(self, start: Strip) -> (Strip, Bool) {
  tints = @tints()
  withdraw(start, @setting, proof_only(tints), light => tints.admit(light))
}

fn Case.due(self, strip: Strip, k: Int) -> Light {
  light_among(@materials[k], Around {
    above: @setting.above[k],
    below: @setting.below[k],
    north: if k < 16 { @setting.flanks[k] } else { strip[k - 16] },
    south: if k < 16 { strip[k + 16] } else { @setting.flanks[k] },
    west: if k % 16 == 0 { @setting.ends[k] } else { strip[k - 1] },
    east: if k % 16 == 15 { @setting.ends[k] } else { strip[k + 1] },
  })
}

fn until_still(start: Strip, rule: fn(Strip, Int) -> Light) -> Strip {
  var strip = start
  loop {
    before = strip
    for k in 0..32 { strip[k] = rule(before, k) }
    if strip == before { return strip }
  }
}

fn Case.plain_withdraw(self, start: Strip) -> Strip {
  until_still(
    start,
    (strip, k) => choose(minus(strip[k], @due(strip, k)), @materials[k].glow, strip[k]),
  )
}

test "withdrawing puts out just the levels that are above their due" (seed: Int) {
  var case = Case.new(seed)

  // The light is either anything at all, or what's left when one neighbor goes dark.
  lit = case.spread([dark; 32])
  case.setting.flanks = [dark; 32]
  for start in [case.strip, lit] {
    (after, is_too_dark) = case.withdraw(start)
    expect after == case.plain_withdraw(start)
    expect every k in 0..32 { minus(after[k], start[k]) == dark }
    expect is_too_dark == any k in 0..32 { after[k] != case.due(after, k) }
  }
}

test "a strip ends up with the light that the rule gives, whatever it had before" (seed: Int) {
  case = Case.new(seed)
  (after, _) = case.withdraw(case.strip)
  expect case.spread(after) == until_still([dark; 32], (strip, k) => case.due(strip, k))
}

test "spreading raises the levels that are below their due, and lowers none" (seed: Int) {
  case = Case.new(seed)
  expected = until_still(case.strip, (strip, k) => brighter(strip[k], case.due(strip, k)))
  expect case.spread(case.strip) == expected
}

fn plain_reach(strip: Strip, setting: Setting, test: fn(Light, Light) -> Bool) -> Reached {
  Reached {
    above: bitmask_x32(k => test(faded(strip[k]), setting.above[k])),
    below: bitmask_x32(k => test(falling(strip[k]), setting.below[k])),
    flanks: bitmask_x32(k => test(faded(strip[k]), setting.flanks[k])),
    ends: bitmask_x32(k => test(faded(strip[k]), setting.ends[k])),
  }
}

test "a change reaches the neighbors that it would a block at a time" (seed: Int) {
  case = Case.new(seed)
  (before, setting) = (case.strip, case.setting)
  expect may_brighten(before, setting) == plain_reach(before, setting, reference.may_brighten)

  after = case.plain_withdraw(before)
  var lost = [dark; 32]
  for k in 0..32 {
    lost[k] = choose(minus(before[k], after[k]), before[k], dark)
  }

  expect may_have_lit(before, after, setting) == plain_reach(lost, setting, reference.may_have_lit)
}

test "a strip's ends are the nearest blocks of its neighbors" (west: Strip, east: Strip) {
  var ends = [dark; 32]
  (ends[0], ends[15], ends[16], ends[31]) = (west[15], east[0], west[31], east[16])
  expect ends_of(west, east) == ends
}
