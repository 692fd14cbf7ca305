const akl = Code("akl")
const nan = Code("nan")

const in_a_server = State { place: :installed, site: akl, condition: :working }

fn State.after(self, actions: [Action]) -> State {
  var state = copy self
  for action in actions { state = state.next(action, true) }
  state
}

fn State.returned(self) -> State { @after([:pull(akl), :send_back(akl), :arrive_at_depot]) }
fn State.put_back(self) -> State { @after([:ship(akl), :arrive_at_site(akl), :install(akl)]) }

test "a failed unit goes round the loop, and ends where it began" {
  mended = in_a_server.returned().after([:fail_test, :repair, :pass_test])
  expect mended == State { place: :depot, site: none, condition: :working }
  expect mended.put_back() == in_a_server
}

test "a repair isn't enough without a test, nor a test without a repair" {
  expect in_a_server.returned().after([:repair, :ship(akl)]) fails Refusal.not_working
  expect in_a_server.returned().after([:fail_test, :pass_test]) fails Refusal.needs_repair
}

test "a unit doesn't go where it doesn't fit" {
  ready = in_a_server.returned().after([:pass_test])
  expect ready.next(:ship(akl), false) fails Refusal.incompatible
  on_shelf = ready.after([:ship(akl), :arrive_at_site(akl)])
  expect on_shelf.next(:install(akl), false) fails Refusal.incompatible
}

test "the second return with no fault found flags a unit, and a repair doesn't clear that" {
  once = in_a_server.returned().after([:pass_test, :pass_test])
  expect once.no_fault_returns == 1 and not once.is_flagged()
  twice = once.put_back().returned().after([:pass_test])
  expect twice.is_flagged() and twice.after([:repair, :pass_test]).is_flagged()
}

test "a shipment only arrives where it was sent, unless it was lost, and is then untested" {
  sent = in_a_server.returned().after([:pass_test, :ship(akl)])
  expect sent.after([:arrive_at_site(nan)]) fails Refusal.wrong_place
  found = sent.after([:lose, :arrive_at_site(nan)])
  expect found.site == some(nan) and found.condition == :untested
}

test "a spare that's sent back is tested again, which isn't a return with no fault found" {
  spare = State { place: :shelf, site: akl, condition: :working }
  back = spare.after([:send_back(akl), :arrive_at_depot])
  expect back.condition == :untested and back.after([:pass_test]).no_fault_returns == 0
}
