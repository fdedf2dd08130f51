// What the old fancier next door has to say.
import ../rules/calendar { Date }

table training_tip(date: Date) -> Str {
  Date { season: 1, day: 1 } => """
    Six young birds, and no two steer alike. Click the map to say where the van should take them,
    pick a sky, and watch them find the way home.
    """
  Date { season: 1, .. }     => """
    They learn the landmarks that they pass, and come to trust whichever cue served them best. Try
    them under cloud, with no sun to go by.
    """
  Date { season: 2, day: 1 } => """
    A new season, and a new course. This year’s race is under cloud, so show them the road to
    Eastmere while you can pick the sky.
    """
  Date { season: 2, .. }     => """
    Odd thing: my compass has begun to fall out with the Pole Star. Keep an eye on the violet
    needle.
    """
  Date { season: 3, .. }     => """
    No compass works over the moor, and the race goes straight across it. Show them the road on a
    clear day.
    """
  Date { season: 4, .. }     => """
    Your old compass champions will fly in spirals now. Tosses on a clear day will help to wean
    them off it.
    """
  Date { season: 5, .. }     => """
    A bird that knows the road and trusts its eyes needs no pole at all. Short tosses past
    landmarks that it knows build that trust.
    """
  else                       => """
    North has gone south, and the last race starts far out at sea. Teach them the light, the wreck
    and the abbey while the sun’s out.
    """
}

fn tip_for(date: Date, strays: Int) -> Str {
  if date.is_race_day() {
    return """
      The club picks the place and the day. Every bird that’s home by dusk wins something, so send
      all you can.
      """
  }

  if strays > 0 {
    return """
      Strays set off again with the next release, under the same sky. A clear day gives them the
      sun to come home by.
      """
  }

  training_tip(date)
}

pub view NeighborTip(date: Date, strays: Int) { <p class="remark">"“{tip_for(date, strays)}”"</p> }
