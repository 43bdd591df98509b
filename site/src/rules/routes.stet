// What the search remembers about one stay: how soon the story can get there, and who it needs.
import ./calendar { last_day }
import ./handover { Step }

pub const too_late = last_day + 1

// Going round this person, the story can't get here before `day`, which may be `too_late`.
pub data Detour { person: Size, day: Int }

// `trail` is the one that gets here soonest, and is empty if none has. There's a detour for each
// person on it whom the story would be later without.
pub data Route { trail: List<Step> = [], detours: List<Detour> = [] }

pub fn Route.day(self) -> Int { @trail.last()?.day else too_late }

pub fn Route.day_without(self, person: Size) -> Int {
  claim every day: Int { (result <= day) == @can_spare(person, day) }

  var soonest = @day()
  for detour in @detours {
    if detour.person == person { soonest = max(soonest, detour.day) }
  }

  soonest
}

// For all that this route says, the story could be here by `day` without that person.
pub spec fn Route.can_spare(self, person: Size, day: Int) -> Bool {
  @day() <= day and every detour in @detours {
    if detour.person == person { detour.day <= day }
  }
}

// The route goes on to `hearer`.
pub fn Route.then(self, step: Step, hearer: Size) -> Route {
  claim result.trail == @trail + [step] and result.goes_on_from(self, step, hearer)

  Route {
    trail: @trail + [step],
    detours: @detours.filter(it => it.day > step.day) + [Detour { person: hearer, day: too_late }],
  }
}

// Whether going on from `other` would get here sooner, with everyone or without someone.
pub fn Route.gains_from(self, other: Route, step: Step, hearer: Size) -> Bool {
  claim result or @goes_on_from(other, step, hearer)

  step.day < @day() or @detours.any(it => {
    it.person != hearer and max(step.day, other.day_without(it.person)) < it.day
  })
}

// The sooner of the two, with the other as a way round each of its people.
pub fn Route.best_with(self, other: Route) -> Route {
  claim result.trail == if other.day() < @day() { other.trail } else { @trail }
  claim result.is_as_soon_as(self) and result.is_as_soon_as(other)

  if other.day() < @day() { other.helped_by(self) } else { @helped_by(other) }
}

fn Route.helped_by(self, other: Route) -> Route {
  proved require @day() <= other.day()
  claim result.trail == @trail and result.is_as_soon_as(self) and result.is_as_soon_as(other)

  var detours = List<Detour>()
  for detour in @detours {
    day = min(detour.day, other.day_without(detour.person))
    if day > @day() { detours.push(Detour { ..detour, day }) }
  }

  Route { trail: @trail, detours }
}

pub spec fn Route.is_as_soon_as(self, other: Route) -> Bool {
  @day() <= other.day() and every person: Size {
    every day: Int {
      if other.can_spare(person, day) { @can_spare(person, day) }
    }
  }
}

// This is as soon as going on from `other` by that step, and can spare whoever `other` could.
pub spec fn Route.goes_on_from(self, other: Route, step: Step, hearer: Size) -> Bool {
  @day() <= step.day and every person: Size {
    every day: Int {
      if person != hearer and step.day <= day and other.can_spare(person, day) {
        @can_spare(person, day)
      }
    }
  }
}
