// Who tends which camera, and when.

import ./geometry { Length }
import ./plan { BadPlan, Cue, Duty, DutyClash, DutyNumber, Frame, Plan }

// A duty, with its place in the plan and its assistant's speed.
pub data Shift { number: DutyNumber, speed: Length, duty: Duty }

// The shifts of one camera or of one assistant, in order of time, without any that are empty.
pub type Roster { pub readonly shifts: List<Shift> }
  claim are_in_turn(@shifts)

spec fn are_in_turn(shifts: [Shift]) -> Bool {
  every i, shift in shifts {
    shift.duty.from < shift.duty.until
      and every earlier in 0..i { shifts[earlier].duty.until <= shift.duty.from }
  }
}

// The plan has this duty under this number, for an assistant with this speed.
spec fn Shift.is_in(self, plan: Plan) -> Bool {
  plan.assistants.get(@number.assistant) is some(assistant)
    and assistant.speed == @speed
    and assistant.duties.get(@number.duty) == @duty
}

// The roster has just the plan's duties with this camera, apart from those that are empty.
pub spec fn Roster.is_for(self, plan: Plan, camera: Int) -> Bool {
  every shift: Shift {
    @shifts.has(shift)
      == (shift.is_in(plan) and shift.duty.camera == camera and shift.duty.from < shift.duty.until)
  }
}

// Returns each camera's roster, once it has checked each assistant's.
pub fn camera_rosters(plan: Plan) -> List<Roster> fails BadPlan {
  claim if succeeds {
    result.size == plan.cameras.size and every camera, each in result { each.is_for(plan, camera) }
  }

  var shifts = List<Shift>()
  for assistant in 0..plan.assistants.size {
    invariant every shift: Shift {
      shifts.has(shift)
        == (shift.is_in(plan)
          and shift.number.assistant < assistant
          and shift.duty.from < shift.duty.until)
    }

    shifts.extend(Roster.new(shifts_of(plan, assistant)).shifts)
  }

  var found = List<Roster>()
  for camera in 0..plan.cameras.size {
    found.push(Roster.new(shifts.filter(shift => shift.duty.camera == camera)))
  }

  found
}

fn shifts_of(plan: Plan, assistant: Size) -> List<Shift> fails BadPlan {
  require assistant < plan.assistants.size
  claim if succeeds {
    every shift: Shift {
      result.has(shift) == (shift.is_in(plan) and shift.number.assistant == assistant)
    }
  }

  var shifts = List<Shift>()
  for index, duty in plan.assistants[assistant].duties {
    number = DutyNumber { assistant, duty: index }
    if duty.camera >= plan.cameras.size { fail :duty_without_camera(number) }
    if duty.until < duty.from { fail :duty_backward(number) }
    shifts.push(Shift { number, speed: plan.assistants[assistant].speed, duty })
  }

  shifts
}

fn Roster.new(unordered: [Shift]) -> Roster fails BadPlan {
  claim if succeeds {
    every shift: Shift {
      result.shifts.has(shift) == (unordered.has(shift) and shift.duty.from < shift.duty.until)
    }
  }

  shifts = unordered
    .filter(shift => shift.duty.from < shift.duty.until)
    .sorted_by(shift => shift.duty.from)
  for i, shift in shifts {
    if i > 0 and shift.duty.from < shifts[i - 1].duty.until {
      fail :duties_clash(DutyClash.of(shifts[i - 1].number, shift.number))
    }
  }

  Roster { shifts }
}

pub spec fn Roster.is_on_duty(self, frame: Int) -> Bool {
  any shift in @shifts { shift.duty.from <= frame < shift.duty.until }
}

pub spec fn Roster.is_cued_by(self, cues: [Cue]) -> Bool {
  every shift in @shifts { cues.has(shift.duty.from) and cues.has(shift.duty.until) }
}

pub fn Roster.shift_at(self, frame: Frame) -> Shift? {
  claim (result is not none) == @is_on_duty(frame)
  claim every each: Shift {
    (result == each) == (@shifts.has(each) and each.duty.from <= frame < each.duty.until)
  }

  shift = try @shifts.get(@shifts.partition_point(each => each.duty.until <= frame))
  if shift.duty.from <= frame { shift } else { none }
}

pub fn Roster.has_ended(self, frame: Frame) -> Bool { (@shifts.last()?.duty.until else 0) <= frame }

// A camera's roster has an assistant on duty just when the plan does.
pub proof fn is_as_planned(roster: Roster, plan: Plan, camera: Int, who: Size, frame: Int) {
  require roster.is_for(plan, camera) and who < plan.assistants.size

  spec assistant = plan.assistants[who]
  claim assistant.tends(camera, frame) == any shift in roster.shifts {
    shift.number.assistant == who and shift.duty.from <= frame < shift.duty.until
  }

  prove every index, duty in assistant.duties {
    shift = Shift {
      number: DutyNumber { assistant: who, duty: index },
      speed: assistant.speed,
      duty,
    }

    if duty.camera == camera and duty.from < duty.until { roster.shifts.has(shift) }
  }
}
