// Which type each bracket gets, and how many of each to order.
part proofs/mirrored_types, proofs/pins

import ./catalog { BracketType, choose, has_type_for }
import ./sheet { Sheet }
import ./survey {
  Assessment, Bracket, Rail, Survey, directions_make_no_difference, is_mirrored_rail,
  is_mirrored_shaft,
}

pub data OrderLine { name: Text, count: Int }

// The brackets that are left out are those that have no type.
pub data Order { lines: List<OrderLine>, left_out: Int }

// Returns none if the bracket has no reach, or none of the rail's types covers it.
pub fn type_for(rail: Rail, bracket: Bracket) -> read BracketType? {
  claim (result is not none)
    == (bracket.verdict is :reach(reach, _) and has_type_for(rail.types, reach.units))
  claim if result is some(chosen) {
    rail.types.has(chosen)
      and bracket.verdict is :reach(reach, _)
      and catalog.is_best(chosen, rail.types, reach.units)
  }

  :reach(reach, _) = bracket.verdict else return none
  choose(rail.types, reach)
}

pub spec fn covers_every_reach(assessment: Assessment) -> Bool {
  every bracket in assessment.brackets {
    if bracket.verdict is :reach(reach, _) { has_type_for(assessment.rail.types, reach.units) }
  }
}

// Whether some bracket says NO FIT.
pub fn has_misfit(sheet: Sheet, assessment: Assessment) -> Bool {
  claim result == (sheet.types.size > 0 and not covers_every_reach(assessment))

  sheet.has_types() and assessment.brackets.any(bracket => {
    bracket.verdict is :reach(_, _) and type_for(assessment.rail, bracket) is none
  })
}

// How many brackets got the type with that name, or no type if it's none.
spec fn given(assessments: [Assessment], name: Text?) -> Int {
  assessments.sum(
    each => each.brackets.count(bracket => type_for(each.rail, bracket)?.name == name)
  )
}

// The name of each bracket's type, if it has one.
fn choices(assessments: [Assessment]) -> List<Text?> {
  claim result.size == assessments.sum(each => each.brackets.size)
  claim every name: Text? {
    result.count(each => each == name) == given(assessments, name)
  }

  claim every name in result {
    name is none or any each in assessments {
      any kind in each.rail.types { name == kind.name }
    }
  }

  assessments.flat_map(each => each.brackets.map(bracket => type_for(each.rail, bracket)?.name))
}

// Names that differ can't count the same bracket twice.
proof fn each_choice_is_counted_once(types: [BracketType], chosen: [Text?]) {
  require types.all_distinct(kind => kind.name)

  claim types.sum(kind => chosen.count(name => name == kind.name))
    == chosen.count(name => types.any(kind => name == kind.name))

  if types.size > 0 { each_choice_is_counted_once(types[..types.size - 1], chosen) }
}

// Whether the types have different names, and include all that the rails allow.
pub spec fn lists_each_type_once(types: [BracketType], assessments: [Assessment]) -> Bool {
  types.all_distinct(kind => kind.name) and every each in assessments {
    every kind in each.rail.types { types.has(kind) }
  }
}

pub fn order_for(types: [BracketType], assessments: [Assessment]) -> Order {
  proved require lists_each_type_once(types, assessments)
  claim result.lines.map(line => line.name)
    == types.filter(kind => given(assessments, kind.name) > 0).map(kind => kind.name)
  claim every line in result.lines { line.count == given(assessments, line.name) }
  claim result.left_out == given(assessments, none)

  // No bracket is ordered twice, and none is forgotten.
  claim result.lines.sum(line => line.count) + result.left_out
    == assessments.sum(each => each.brackets.size)

  chosen = choices(assessments)
  var lines = List<OrderLine>()
  for at, kind in types {
    invariant lines.sum(line => line.count)
      == types[..at].sum(each => chosen.count(name => name == each.name))

    count = chosen.count(name => name == kind.name)
    prove count == given(assessments, kind.name)
    if count > 0 { lines.push(OrderLine { name: kind.name, count }) }
  }

  proof each_choice_is_counted_once(types, chosen)
  prove every name in chosen { (name is none) != types.any(kind => name == kind.name) }
  prove chosen.count(name => name is none)
      + chosen.count(name => types.any(kind => name == kind.name))
    == chosen.size
  Order { lines, left_out: chosen.count(name => name is none) }
}
