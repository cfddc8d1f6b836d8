// How many brackets of each type to order.
import ./catalog { BracketType }
import ./survey { Assessment }

pub data OrderLine { name: Text, count: Int }

// The brackets that are left out are those that have no type.
pub data Order { lines: List<OrderLine>, left_out: Int }

// The name of each bracket's type, if it has one.
fn choices(assessments: [Assessment]) -> List<Text?> {
  assessments.flat_map(each => each.brackets.map(bracket => each.rail.type_for(bracket)?.name))
}

pub fn order_for(types: [BracketType], assessments: [Assessment]) -> Order {
  chosen = choices(assessments)
  lines =
    types.map(kind => OrderLine { name: kind.name, count: chosen.count(name => name == kind.name) })
  Order {
    lines: lines.filter(line => line.count > 0),
    left_out: chosen.count(name => name is none),
  }
}
