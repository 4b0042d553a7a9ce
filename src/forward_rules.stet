// The rule that every core runs forward: within it, a deeper marker is always older.
part of state

fn State.can_date_every_core(self) -> Bool {
  claim result == @is_valid()

  for core in @cores.all().values() {
    if not @can_date(core.picks) or not @is_below_surface(core.details.year, core.picks) {
      return false
    }
  }

  true
}

// Whether these markers are all in the register, and each is deeper and older than the last.
pub fn State.can_date(self, picks: [Pick]) -> Bool {
  claim result == @is_in_order(picks)

  for i, pick in picks {
    marker = @markers.get(pick.marker_id) else return false
    if i == 0 { continue }
    above = @markers.get(picks[i - 1].marker_id) else return false
    if picks[i - 1].depth >= pick.depth or above.dating.age >= marker.dating.age { return false }
  }

  true
}

// Whether these markers are all deeper and older than the Surface that this year would give.
pub fn State.is_below_surface(self, year: Year?, picks: [Pick]) -> Bool {
  cored = year else return true
  picks.all(pick => {
    pick.depth > 0
      and @markers.get(pick.marker_id) is some(marker)
      and marker.dating.age > 1950 - cored
  })
}

// In every core, every cited marker is in the register, and a deeper one is always older. That goes
// for its Surface too.
pub spec fn State.is_valid(self) -> Bool {
  every id: Text {
    if @cores.row(id) is some(core) {
      @is_in_order(core.picks) and @is_below_surface(core.details.year, core.picks)
    }
  }
}

pub spec fn State.is_in_order(self, picks: [Pick]) -> Bool {
  every lower in 0..picks.size {
    @markers.row(picks[lower].marker_id) is some(older) and every upper in 0..lower {
      picks[upper].depth < picks[lower].depth
        and @markers.row(picks[upper].marker_id) is some(younger)
        and younger.dating.age < older.dating.age
    }
  }
}

pub proof fn new_state_is_valid() { claim State {}.is_valid() }
