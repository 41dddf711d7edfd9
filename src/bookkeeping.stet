// How the parts of a rehearsal keep in step. The proofs need these facts, but a planner can't see
// them. The promises to the crew are in studio.stet.

part of studio

// Every part works from the same plan, and has reached the same frame.
spec fn Rehearsal.is_in_step(self) -> Bool {
  @teams.size == @plan.cameras.size
    and @stage.rigs.size == @plan.cameras.size
    and @stagehands.are_for(@plan.scenery)
    and @director.keeps_track(@plan.shots, @frame)
    and @journal.is_at(@frame)
    and @has_every_cue()
    and every camera, team in @teams {
      team.is_for(@plan, camera) and team.is_at(@stage.position(camera), @frame)
    }
}

// Skipping to the next cue can't miss a change of scenery, or either end of a shot or a duty.
spec fn Rehearsal.has_every_cue(self) -> Bool {
  @cues.is_sorted()
    and (every piece in @plan.scenery { piece.is_cued_by(@cues) })
    and (every shot in @plan.shots { @cues.has(shot.from) and @cues.has(shot.until) })
    and every team in @teams { team.roster.is_cued_by(@cues) }
}

// No team has forgotten a roll or a pull.
spec fn Rehearsal.has_gone_on_from(self, before: Rehearsal) -> Bool {
  @teams.size == before.teams.size and every camera, team in @teams {
    earlier = before.teams[camera]
    (team.operator.last_rolled else 0) >= (earlier.operator.last_rolled else 0)
      and (team.tender.last_pulled else 0) >= (earlier.tender.last_pulled else 0)
  }
}
