part of planner

// A mix that's over a cap loses to the same mix with a tray fewer, and so on until it's within
// them.
proof fn wins_past_caps(bakery: Bakery, caps: Mix, best: Mix, rival: Mix) {
  require every id in 0..bakery.products.size { tray_caps.is_enough(bakery, id, caps[id]) }
  require every mix: Mix {
    if mixes.is_allowed(bakery, mix) and mixes.is_within_caps(bakery, caps, mix) {
      is_no_worse(bakery, best, mix)
    }
  }

  require mixes.is_allowed(bakery, rival)
  decreases rival[0] + rival[1] + rival[2] + rival[3]
  claim is_no_worse(bakery, best, rival)

  if range_list(0, bakery.products.size).first_where(id => rival[id] > caps[id]) is some(id) {
    fewer = mixes.with_count(rival, id, rival[id] - 1)
    mixes.space_changes(bakery, rival, id, rival[id] - 1)
    wins_past_caps(bakery, caps, best, fewer)
  }
}
