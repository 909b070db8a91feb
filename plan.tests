import ./test_plans

// Just each language's name.
fn options() -> List<Recording> { test_plans.recordings(_ => []) }

fn menu(choices: [(Key, Target)]) -> Menu {
  Menu { choices: choices.map(((key, target)) => Choice { key, target }), person_queue: 0 }
}

test "a plan knows its recordings and where each key leads" {
  question = Recording { language: :venda, phrase: :question(0) }
  plan = Plan.new([menu([('1', :menu(0)), ('9', :queue(7))])], options() + [question])

  expect plan.has(:venda, :question(0))
  expect not plan.has(:venda, :question(1)) and not plan.has(:zulu, :question(0))
  expect plan.menus[0].target_for('9') == Target.queue(7)
  expect plan.menus[0].target_for('2') is none
}

test "a plan needs a menu" { expect Plan.new([], options()) fails :no_menus }

test "a menu can't take a key that has another meaning" {
  taken = menu([('1', :queue(1)), (each('0', '*', '#', 'A', ':'), :queue(2))])
  expect Plan.new([menu([]), taken], options()) fails :reserved_key(1)
}

test "a menu can't use a key twice" {
  twice = menu([('1', :queue(1)), ('2', :queue(2)), ('1', :queue(3))])
  expect Plan.new([twice], options()) fails :repeated_key(0)
}

test "a choice can't lead to a menu that doesn't exist" {
  expect Plan.new([menu([('1', :menu(1))])], options()) fails :broken_link(0)
}

test "every language has to be announced" {
  missing = each(Language.all)
  others = options().filter(option => option.language != missing)
  expect Plan.new([menu([])], others) fails BadPlan.unannounced(missing)
}
