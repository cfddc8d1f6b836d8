// Proves that pinning a rail changes none of its verdicts or types, and nothing in the order.
part of order

spec fn differs_only_by_pin(rail: Rail, other: Rail) -> Bool {
  other == Rail { ..rail, is_pinned: other.is_pinned }
}

// This is all that a rail's table, the summary and the exit code are made from.
pub proof fn a_pin_changes_no_verdict(sheet: Sheet, rail: Rail, other: Rail) {
  require differs_only_by_pin(rail, other)

  spec before = sheet.survey.assess(rail)
  spec after = sheet.survey.assess(other)
  claim after.brackets == before.brackets and after.landing_clashes == before.landing_clashes
  claim every bracket in before.brackets { type_for(other, bracket) == type_for(rail, bracket) }
  claim after.is_clear_with_all_reaches() == before.is_clear_with_all_reaches()
    and has_misfit(sheet, after) == has_misfit(sheet, before)
}

// The order has just these counts, of each type and of the brackets that are left out.
pub proof fn pins_change_no_count(before: [Assessment], after: [Assessment], name: Text?) {
  require before.size == after.size and every i, each in before {
    differs_only_by_pin(each.rail, after[i].rail) and each.brackets == after[i].brackets
  }

  claim given(before, name) == given(after, name)
}
