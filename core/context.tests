fn startable(context: Context) -> List<Privilege> {
  levels.highest_first.filter(level => context.can_start(level))
}

test "only a higher privilege can interrupt a procedure" {
  var context = Context.new()
  context.begin_wait(1, none, is_interruptible: true)
  context.settle(0, :interrupted)
  context.start(1, :user)
  expect startable(context) == [:kernel, :service]
  context.start(2, :service)
  expect startable(context) == [:kernel]
  context.start(3, :kernel)
  expect startable(context) == []

  expect context.finish(2) fails :not_running
  context.finish(3)
  expect startable(context) == [:kernel]
}

test "regions nest, and hold until the last one is left" {
  var context = Context.new()
  for region in [Region.critical, :guarded, :guarded] { context.enter(region) }
  context.leave(:guarded)
  expect startable(context) == []
  context.leave(:guarded)
  expect startable(context) == [:kernel]
  context.leave(:critical)
  expect context.can_start(:service)
  expect context.leave(each(Region.all)) fails :not_in_region
}

test "a procedure can't undo the protection of the code that it interrupted" {
  var context = Context.new()
  context.enter(:critical)
  expect context.set_level(:service) == :normal
  context.start(1, :kernel)
  expect context.leave(:critical) fails :not_in_region
  expect context.set_level(:service) fails :below_own_level
  context.finish(1)
  expect context.top().level == :service and context.top().critical_regions == 1
}

test "a procedure has to undo its own protection before it finishes" {
  var context = Context.new()
  context.start(1, :service)
  region = each(Region.all)
  context.enter(region)
  expect context.finish(1) fails :still_protected
  context.leave(region)

  before = context.set_level(:kernel)
  expect context.finish(1) fails :still_protected
  _ = context.set_level(before)
  context.finish(1)
  expect context.finish(1) fails :not_running
}
