// Why each use in an explanation is followed by all those that it needs, and by no others.
part of evidence

// The list has each member of the set once. They're findings about parameters, and `first` is the
// latest.
spec fn Trail.is_list_of(self, needed: [Size], seen: Set<Size>, first: Size) -> Bool {
  needed.has(first)
    and (every index: Size { seen.has(index) == needed.has(index) })
    and every j, index in needed {
      index <= first and @role_of(index) is not none and every i in 0..j { needed[i] != index }
    }
}

spec fn is_falling(indexes: [Size]) -> Bool {
  every j in 0..indexes.size {
    every i in 0..j { indexes[i] > indexes[j] }
  }
}

// Wherever these causes go through a parameter, the finding about it is listed.
spec fn Trail.is_covered(self, causes: [Cause], needed: [Size]) -> Bool {
  every cause in causes {
    if @links.get(cause.rule) == :type_argument { needed.has(cause.inner) }
  }
}

// Each finding but `first` is listed because the path of another in the list goes through it.
spec fn Trail.has_none_spare(self, needed: [Size], first: Size) -> Bool {
  every index in needed {
    index == first or any user in needed { @goes_through(user, index) }
  }
}

spec fn Trail.goes_through(self, user: Size, index: Size) -> Bool {
  any cause in @causes_of(user) {
    @links.get(cause.rule) == :type_argument and cause.inner == index
  }
}

proof fn causes_are_earlier(trail: Trail, index: Int) {
  require trail.is_well_linked()

  claim every cause in trail.causes_of(index) { trail.is_readable(cause, index) }
}

proof fn rests_on_later(trail: Trail, needed: [Size], reasons: [Use], at: Int) {
  require trail.is_well_linked(),
    is_falling(needed),
    0 <= at < needed.size,
    reasons.size == needed.size
  require every i, index in needed { trail.use_of(index) == reasons[i] }
  require trail.is_covered(trail.causes_of(needed[at]), needed)

  spec later = reasons[at + 1..].map(use => use.role)

  claim rests_on(reasons[at].path, later)

  causes_are_earlier(trail, needed[at])

  prove every cause in trail.causes_of(needed[at]) {
    if trail.step_of(cause) is some(:through(role)) { later.has(role) }
  }
}

proof fn passage_is_a_step(trail: Trail, user: Size, index: Size) {
  require trail.is_well_linked()

  claim if trail.goes_through(user, index) {
    index < user
      and trail.role_of(index) is some(role)
      and trail.findings.get(user)?.cause is not none
      and trail.path_of(user).has(:through(role))
  }
}

proof fn nothing_is_spare(trail: Trail, needed: [Size], reasons: [Use]) {
  require trail.is_well_linked(), is_falling(needed), 0 < needed.size, reasons.size == needed.size
  require every i, index in needed { trail.use_of(index) == reasons[i] }
  require trail.has_none_spare(needed, needed[0])

  claim if trail.has_distinct_roles() { is_concise(reasons) }

  prove every at in 0..needed.size {
    every earlier in 0..needed.size {
      if trail.goes_through(needed[earlier], needed[at]) {
        earlier < at and reasons[earlier].path.has(:through(reasons[at].role))
      }
    }
  } by {
    passage_is_a_step(trail, needed[earlier], needed[at])
  }
}
