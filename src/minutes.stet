// How long a visit was, and how its minutes are divided.

// A minute that has begun counts, so even the shortest visit moves the queue on.
pub fn between(started_at: Moment, finished_at: Moment) -> Size {
  claim result >= 1
  claim if finished_at > started_at {
    (result - 1) * 60_000_000 < (finished_at - started_at).micros() <= result * 60_000_000
  }

  max((finished_at - started_at).micros().ceil_div(1m.micros()), 1)
}

// Returns each member's share. The odd minutes go to the first members.
pub fn divide(minutes: Size, members: Size) -> List<Size> {
  require members > 0
  claim result.size == members and result.sum() == minutes
  claim every at, share in result {
    share == minutes / members + if at < minutes % members { 1 } else { 0 }
  }

  (each_gets, odd_minutes) = (minutes / members, minutes % members)
  var shares = List<Size>()
  for at in 0..members {
    invariant shares.sum() == each_gets * at + min(at, odd_minutes)

    shares.push(if at < odd_minutes { each_gets + 1 } else { each_gets })
  }

  shares
}

// Returns the shares as a visit lists its members. It starts with the student whom it's for, though
// `lead_rank` of the others are ahead of them for an odd minute.
pub fn divide_as_listed(minutes: Size, members: Size, lead_rank: Size) -> List<Size> {
  require lead_rank < members
  claim result.size == members and result.sum() == minutes

  var shares = divide(minutes, members)
  leads_share = shares.remove(lead_rank)
  shares.insert(0, leads_share)
  shares
}
