// What the walk through a body puts in its queue, why it meets every mistake, and why it ends.
part of constraints

// A `Part`, as a proof sees it.
pub spec data Site { content: Type, outer: Int, inner: Int, link: Link }

spec fn sites(parts: Deque<Part>) -> [Site] { parts.items().map(part => part.site()) }

spec fn Part.site(self) -> Site {
  Site { content: @content, outer: @outer, inner: @inner, link: @link }
}

// The variable that always has this variance.
pub spec fn constant_for(variance: Variance, scope: Scope) -> Int {
  scope.parameters.size + Int(variance)
}

// The parts that are directly inside a type whose variable is `outer`.
pub spec fn parts_of(whole: Type, outer: Int, scope: Scope) -> [Site] {
  keep = constant_for(:produced, scope)
  match whole {
    :base(_) | :top | :bottom | :parameter(_) => []
    :instance(name, arguments) => range_list(0, arguments.size).map(index => Site {
      content: arguments[index],
      outer,
      inner: scope.first(name) + index,
      link: :type_argument,
    })
    :record(fields) => fields.map(field => Site {
      content: field.holds,
      outer,
      inner: if field.is_writable { constant_for(:both, scope) } else { keep },
      link: :field(field.name),
    })
    :variant(alternatives) =>
      alternatives.flat_map(alternative => payload_of(alternative, outer, scope))
    :function(arguments, returned) => range_list(0, arguments.size).map(index => Site {
      content: arguments[index],
      outer,
      inner: constant_for(:consumed, scope),
      link: :argument(index),
    }) + [Site { content: returned, outer, inner: keep, link: :result }]
  }
}

pub spec fn payload_of(alternative: Case, outer: Int, scope: Scope) -> [Site] {
  range_list(0, alternative.payload.size).map(index => Site {
    content: alternative.payload[index],
    outer,
    inner: constant_for(:produced, scope),
    link: :payload(alternative.name, index),
  })
}

spec fn are_valid(parts: [Site], owner: Definition, scope: Scope) -> Bool {
  every part in parts { is_valid_throughout(scope.types, owner, part.content) }
}

proof fn validity_of_parts(whole: Type, outer: Int, owner: Definition, scope: Scope) {
  claim is_valid_throughout(scope.types, owner, whole)
    == (is_valid_at_top(scope.types, owner, whole)
      and are_valid(parts_of(whole, outer, scope), owner, scope))
}

// The number of types in a type, with itself.
pub spec fn weight(whole: Type) -> Int {
  claim result >= 1

  1 + match whole {
    :base(_) | :top | :bottom | :parameter(_) => 0
    :instance(_, arguments) => arguments.sum(part => weight(part))
    :record(fields) => fields.sum(field => weight(field.holds))
    :variant(alternatives) =>
      alternatives.sum(alternative => alternative.payload.sum(part => weight(part)))
    :function(arguments, returned) => arguments.sum(part => weight(part)) + weight(returned)
  }
}

spec fn total_weight(parts: [Site]) -> Int {
  claim result >= 0

  parts.sum(part => weight(part.content))
}

proof fn weight_of_parts(whole: Type, outer: Int, scope: Scope) {
  claim weight(whole) == 1 + total_weight(parts_of(whole, outer, scope))

  if whole is :variant(alternatives) { weight_of_cases(alternatives, outer, scope) }
}

proof fn weight_of_cases(alternatives: [Case], outer: Int, scope: Scope) {
  claim total_weight(alternatives.flat_map(alternative => payload_of(alternative, outer, scope)))
    == alternatives.sum(alternative => alternative.payload.sum(part => weight(part)))

  if alternatives.last() is some(last) {
    weight_of_cases(alternatives[..alternatives.size - 1], outer, scope)
  }
}

pub proof fn part_is_lighter(whole: Type, outer: Int, site: Site, scope: Scope) {
  require parts_of(whole, outer, scope).has(site)

  claim weight(site.content) < weight(whole) and site.outer == outer

  weight_of_parts(whole, outer, scope)
}

pub proof fn contents_of_parts(whole: Type, inner: Type, outer: Int, scope: Scope) {
  claim contains(whole, inner)
    == (whole == inner
      or any site in parts_of(whole, outer, scope) { contains(site.content, inner) })
}

pub proof fn containment_is_transitive(whole: Type, middle: Type, inner: Type, scope: Scope) {
  decreases weight(whole)
  claim if contains(whole, middle) and contains(middle, inner) { contains(whole, inner) }

  contents_of_parts(whole, inner, 0, scope)
  if parts_of(whole, 0, scope).first_where(site => contains(site.content, middle)) is some(site) {
    part_is_lighter(whole, 0, site, scope)
    containment_is_transitive(site.content, middle, inner, scope)
  }
}

proof fn parts_are_inside(root: Type, whole: Type, outer: Int, scope: Scope) {
  require contains(root, whole)

  claim every site in parts_of(whole, outer, scope) { contains(root, site.content) }

  prove every site in parts_of(whole, outer, scope) { contains(root, site.content) } by {
    containment_is_transitive(root, whole, site.content, scope)
  }
}
