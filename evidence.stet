// Reads the solver's findings back as paths through the user's definitions.
import ./constraints { Link }
import ./directions { Direction }
import ./meaning/inference { is_concise, rests_on }
import ./scope { ScopedParameter }
import ./solver { Cause, Finding }

part proofs/reasons

// Says that a definition produces one of its parameters, or that it consumes it.
pub data Role { definition: Text, parameter: Text, direction: Direction }

// A place where a parameter has a role. The path leads there from the top of the definition's body,
// unless it begins by entering a supertype. It flips an odd number of times exactly if the
// parameter is consumed.
pub data Use { role: Role, path: List<Step> }

// Positions count from 0.
pub type Step =
  | read_field(Text)
  | write_field(Text)    // This flips.
  | payload(Text, Size)  // The name of a variant's case, and a position in its payload.
  | argument(Size)       // A function's argument. This flips.
  | result
  | through(Role)  // An instance's argument for that parameter. This flips if it's consumed.
  | supertype(Text, Size)  // Its name, and its position among the definition's supertypes.
  | hidden  // The whole path to a use that's only declared, where there's no body.

Role is Shown {
  fn text(self) -> Text {
    verb = match @direction {
      :produced => "produces"
      :consumed => "consumes"
    }

    "{@definition} {verb} {@parameter}"
  }
}

Use is Shown {
  fn text(self) -> Text {
    if @path.is_empty() { return "{@role}: its whole body" }
    "{@role}: {@path.map(step => "{step}").join(" > ")}"
  }
}

// People count from 1.
Step is Shown {
  fn text(self) -> Text {
    match self {
      :read_field(name) => "field {name}"
      :write_field(name) => "write to field {name}"
      :payload(name, index) => "value {index + 1} of case {name}"
      :argument(index) => "argument {index + 1}"
      :result => "result"
      :through(role) => "{role.definition}'s {role.parameter} ({role.direction.name})"
      :supertype(name, index) => "supertype {index + 1} ({name})"
      :hidden => "its hidden body"
    }
  }
}

// What an inference left behind. Its methods take the index of a finding about a parameter. They
// aren't `pub`, or each program that imports the package would have to prove their
// `proved require`.
pub data Trail { parameters: [ScopedParameter], links: [Link], findings: [Finding] }

// Returns a finding's use, and then once each the uses that it rests on. Writing those out inside
// one path could take exponential room, as when each type applies the one before it twice.
internal fn Trail.explain(self, first: Size) -> List<Use> {
  proved require @is_well_linked() and @role_of(first) is not none

  claim terminates
  claim never panics
  claim result.size > 0 and result[0] == @use_of(first)
  claim every use in result {
    any index in 0..=first { @use_of(index) == use }
  }

  claim every at, use in result {
    rests_on(use.path, result[at + 1..].map(later => later.role))
  }

  claim if @has_distinct_roles() { is_concise(result) }

  needed = @needed_by(first)
  reasons = needed.map(index => @use_at(index))
  prove every at, use in reasons {
    rests_on(use.path, reasons[at + 1..].map(later => later.role))
  } by {
    rests_on_later(self, needed, reasons, at)
  }

  proof nothing_is_spare(self, needed, reasons)
  reasons
}

// Returns a finding's index, and once each those of the findings that its path rests on.
fn Trail.needed_by(self, first: Size) -> List<Size> {
  proved require @is_well_linked() and @role_of(first) is not none

  claim terminates
  claim never panics
  claim result.size > 0 and result[0] == first and is_falling(result)
  claim every index in result {
    @role_of(index) is not none and @is_covered(@causes_of(index), result)
  }

  claim @has_none_spare(result, first)

  var needed: List<Size> = [first], seen = Set.of([first])
  var next = 0
  while next < needed.size {
    invariant @is_list_of(needed, seen, first) and @has_none_spare(needed, first)
    invariant every index in needed[..next] { @is_covered(@causes_of(index), needed) }
    decreases first + 1 - next

    proof pigeonhole_in_range(needed, index => index, 0, first + 1)
    proof causes_are_earlier(self, needed[next])
    spec before = needed
    causes = @causes(needed[next])
    for at, cause in causes {
      invariant @is_list_of(needed, seen, first) and before.is_prefix_of(needed)
      invariant @is_covered(causes[..at], needed) and @has_none_spare(needed, first)

      if @links[cause.rule] is :type_argument and seen.add(cause.inner) { needed.push(cause.inner) }
    }

    next += 1
  }

  // A finding rests only on earlier ones, so this puts each use before all those that it needs.
  needed.sort_by_int(index => -index)
  needed
}

internal fn Trail.use_at(self, index: Size) -> Use {
  proved require @is_well_linked() and @role_of(index) is not none

  claim never panics
  claim result == @use_of(index)

  role = @role_at(index)
  if @findings[index].cause is none { return Use { role, path: [:hidden] } }
  proof causes_are_earlier(self, index)
  Use { role, path: @causes(index).filter_map(cause => @step(cause)) }
}

// Returns the causes that lead from the top of a body or a supertype down to a finding.
fn Trail.causes(self, index: Size) -> List<Cause> {
  proved require @is_well_linked() and index < @findings.size

  claim terminates
  claim never panics
  claim result == @causes_of(index)

  var found = List<Cause>(), at = index
  while @findings[at].cause is some(cause) {
    invariant @causes_of(index) == @causes_of(at) + found.reversed()
    decreases at

    found.push(cause)
    at = cause.outer
  }

  found.reverse()
  found
}

fn Trail.step(self, cause: Cause) -> Step? {
  claim result == @step_of(cause)

  match @links[cause.rule] {
    :body => none
    :supertype(name, index) => :supertype(name, index)
    :field(name) => match @findings[cause.inner].direction {
      :produced => :read_field(name)
      :consumed => :write_field(name)
    }
    :payload(name, index) => :payload(name, index)
    :argument(index) => :argument(index)
    :result => :result
    :type_argument => :through(@role_at(cause.inner))
  }
}

fn Trail.role_at(self, index: Size) -> Role {
  claim result == @role_of(index)

  finding = @findings[index]
  parameter = @parameters[finding.variable]
  Role { definition: parameter.definition, parameter: parameter.name, direction: finding.direction }
}

// The claims above are written in terms of these, which have a value even for a bad index.

pub spec fn Trail.is_well_linked(self) -> Bool {
  every at, finding in @findings {
    if finding.cause is some(cause) { @is_readable(cause, at) }
  }
}

// No two findings are about the same role.
pub spec fn Trail.has_distinct_roles(self) -> Bool {
  every j in 0..@findings.size {
    every i in 0..j { @role_of(i) is none or @role_of(i) != @role_of(j) }
  }
}

// A cause names a rule and two findings before `count`, and a type argument's is about a parameter.
spec fn Trail.is_readable(self, cause: Cause, count: Int) -> Bool {
  cause.rule < @links.size
    and cause.outer < count
    and cause.inner < count
    and (@links[cause.rule] != :type_argument or @role_of(cause.inner) is not none)
}

pub spec fn Trail.role_of(self, index: Int) -> Role? {
  finding = try @findings.get(index)
  parameter = try @parameters.get(finding.variable)
  Role { definition: parameter.definition, parameter: parameter.name, direction: finding.direction }
}

pub spec fn Trail.use_of(self, index: Int) -> Use? {
  role = try @role_of(index)
  Use { role, path: if @findings[index].cause is none { [:hidden] } else { @path_of(index) } }
}

pub spec fn Trail.path_of(self, index: Int) -> [Step] {
  claim result.size <= @causes_of(index).size

  @causes_of(index).filter_map(cause => @step_of(cause))
}

pub spec fn Trail.causes_of(self, index: Int) -> [Cause] {
  decreases max(index, 0)
  claim result.size <= max(index, 0)

  cause = @findings.get(index)?.cause else return []
  if cause.outer < index { @causes_of(cause.outer) + [cause] } else { [] }
}

pub spec fn Trail.step_of(self, cause: Cause) -> Step? {
  match try @links.get(cause.rule) {
    :body => none
    :supertype(name, index) => :supertype(name, index)
    :field(name) => match (try @findings.get(cause.inner)).direction {
      :produced => :read_field(name)
      :consumed => :write_field(name)
    }
    :payload(name, index) => :payload(name, index)
    :argument(index) => :argument(index)
    :result => :result
    :type_argument => :through(try @role_of(cause.inner))
  }
}
