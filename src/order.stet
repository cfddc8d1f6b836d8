// How many brackets of each type to order.
import ./catalog { BracketType }
import ./survey { Assessment, differs_only_by_pin }

pub data OrderLine { name: Text, count: Int }

// The brackets that are left out are those that have no type.
pub data Order { lines: List<OrderLine>, left_out: Int }

// How many brackets got the type with that name, or no type if it's none.
spec fn given(assessments: [Assessment], name: Text?) -> Int {
  assessments.sum(each => each.brackets.count(bracket => each.rail.type_for(bracket)?.name == name))
}

// The name of each bracket's type, if it has one.
fn choices(assessments: [Assessment]) -> List<Text?> {
  claim result.size == assessments.sum(each => each.brackets.size)
  claim every name: Text? {
    result.count(each => each == name) == given(assessments, name)
  }

  claim every name in result {
    name is none or any each in assessments {
      any kind in each.rail.types { name == kind.name }
    }
  }

  assessments.flat_map(each => each.brackets.map(bracket => each.rail.type_for(bracket)?.name))
}

// Names that differ can't count the same bracket twice.
proof fn each_choice_is_counted_once(types: [BracketType], chosen: [Text?]) {
  require types.all_distinct(kind => kind.name)

  claim types.sum(kind => chosen.count(name => name == kind.name))
    == chosen.count(name => types.any(kind => name == kind.name))

  if types.size > 0 { each_choice_is_counted_once(types[..types.size - 1], chosen) }
}

// Whether the types have different names, and include all that the rails allow.
pub spec fn lists_each_type_once(types: [BracketType], assessments: [Assessment]) -> Bool {
  types.all_distinct(kind => kind.name) and every each in assessments {
    every kind in each.rail.types { types.has(kind) }
  }
}

pub fn order_for(types: [BracketType], assessments: [Assessment]) -> Order {
  proved require lists_each_type_once(types, assessments)
  claim result.lines.map(line => line.name)
    == types.filter(kind => given(assessments, kind.name) > 0).map(kind => kind.name)
  claim every line in result.lines { line.count == given(assessments, line.name) }
  claim result.left_out == given(assessments, none)

  // No bracket is ordered twice, and none is forgotten.
  claim result.lines.sum(line => line.count) + result.left_out
    == assessments.sum(each => each.brackets.size)

  chosen = choices(assessments)
  var lines = List<OrderLine>()
  for at, kind in types {
    invariant lines.sum(line => line.count)
      == types[..at].sum(each => chosen.count(name => name == each.name))

    count = chosen.count(name => name == kind.name)
    prove count == given(assessments, kind.name)
    if count > 0 { lines.push(OrderLine { name: kind.name, count }) }
  }

  proof each_choice_is_counted_once(types, chosen)
  prove every name in chosen { (name is none) != types.any(kind => name == kind.name) }
  prove chosen.count(name => name is none)
      + chosen.count(name => types.any(kind => name == kind.name))
    == chosen.size
  Order { lines, left_out: chosen.count(name => name is none) }
}

// The order has just these counts, of each type and of the brackets that are left out.
pub proof fn pins_change_no_count(before: [Assessment], after: [Assessment], name: Text?) {
  require before.size == after.size and every i, each in before {
    differs_only_by_pin(each.rail, after[i].rail) and each.brackets == after[i].brackets
  }

  claim given(before, name) == given(after, name)
}
