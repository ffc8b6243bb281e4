// What a viewer's line does to the show.
part of show

// The shouts that would be heard, if this line were typed now.
spec fn Show.heard_in(self, line: Str) -> [Advice] {
  frame = @evening.race.frame
  if advice.is_blank(line) or frame >= race.sundown { return [] }
  if @coach is some(own) and own.heard_at.any(heard => frame - heard < 45) { return [] }
  shouts = advice.parse_line(line, @evening.race.flock, @coach?.hen) else return []
  listened_to = @evening.listened_to(shouts)
  if @coach is none { listened_to } else { listened_to.first_items(1) }
}

// Passes on a line that a viewer has typed. The commentary says how it went down.
pub fn Show.shout(edit self, line: Str, viewing: Viewing = :live) uses nothing {
  claim identical(@evening.race, old @evening.race)

  // A shout that's heard does the same with or without a coach. Any other does nothing to the
  // evening.
  claim identical(@evening, evening.after_shouts(old @evening, (old self).heard_in(line)))

  // A typo never leaves half a plan, or costs a breath.
  claim if advice.readings(line.bytes.parts(';'), @evening.race.flock, (old @coach)?.hen)
      .has(none) {
    identical(@evening, old @evening) and identical(@coach, old @coach)
  }

  // The crowd yells just the shouts that are heard.
  claim before answer.crowd_yells(yelled, _) { yelled == (old self).heard_in(line) }

  // A coach's line either leaves no trace, or is counted as one shout heard in this frame.
  claim if old @coach is some(before) {
    @coach is some(after)
      and after.hen == before.hen
      and after.points == before.points
      and (after.heard_at == before.heard_at + [@evening.race.frame]
        or after.heard_at == before.heard_at and identical(@evening, old @evening))
  }

  if advice.is_blank(line) or @race().is_over { return }
  reply = @deliver(line)
  @commentator.answer(reply.wording(@race().flock), viewing)
}

// Gives the hens the shouts that they hear. If a coach is heard, that spends her breath.
fn Show.deliver(edit self, line: Str) -> Answer {
  if @race().frame >= race.sundown { return :too_late }
  shouts = advice.parse_line(line, @race().flock, @coach?.hen) else return :not_understood
  heard = if edit @coach is some(coach) {
    if not coach.has_breath(@evening.race.frame) { return :out_of_breath }
    coach.advise(edit @evening, shouts)
  } else {
    @evening.advise_all(shouts)
  }

  if heard.is_empty() { :ignored(shouts[0].hen) } else { :heard(heard) }
}
