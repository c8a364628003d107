test "clauses are added, changed and removed in one stage, and leave the other alone" {
  var rules = Rules {}
  rules.put(:props, :new_condition, :age(24))
  rules.put(:props, :new_condition, :warmth(900))
  rules.put(:props, :alternative(1), :age(72))
  rules.put(:props, :existing(1, 0), :warmth(800))
  expect rules.props.map(it => it.clauses) == [[:age(24)], [:warmth(800), :age(72)]]

  rules.remove(:props, 1, 0)
  rules.remove(:props, 0, 0)
  expect rules == Rules { props: [Condition { clauses: [:age(72)] }] }
}
