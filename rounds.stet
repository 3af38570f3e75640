// Passes terms down only to the buses that need them. New terms don't go down to a bus if the same
// ones have before, and nothing at or below it has been touched since. They upset nothing then, so
// it can catch up when something there next plans.

part of sharing

// Each review that has any changes begins a round.
type Round = Int where it >= 0

const before_any_round = -1

// A bus forgets the terms that it has set when there are more than this, which only costs time.
const most_remembered = 64

// The rounds in which things last happened to one device.
type Rounds {
  // When its terms last changed, and when its bus's had at the time that they were last worked out.
  changed_in: Round = 0,
  based_on: Round = 0,
  // When anything at or below it last planned or changed its offers.
  touched_in: Round? = none,
  // The same for each bus on it, and when each set of terms last went down to those.
  touches: MaxTree,
  passed_down_in: Map<Terms, Round> = Map(),
}

fn Rounds.new(child_count: Size) -> Rounds {
  Rounds { touches: MaxTree.filled(child_count, before_any_round) }
}

// Call this before the device plans. It brings the terms above it up to date, and returns those of
// it and its buses whose reach has changed, from the top down.
pub fn Sharing.touch(edit self, lowest: Id) -> List<Id> {
  proved require lowest < @size()
  claim every id in result { id < @size() }

  var path = List<Id>(), above: Id = lowest
  for _ in 0..=lowest {
    invariant above <= lowest and every id in path { id <= lowest }

    if @nodes[above].rounds.touched_in == @round { break }
    path.push(above)
    above = @nodes[above].bus else break
  }

  var with_new_reach = List<Id>()
  for id in reverse path {
    @catch_up(id)
    if @renew_reach(id) { with_new_reach.push(id) }
  }

  with_new_reach
}

fn Sharing.touch_all(edit self, ids: [Id]) -> List<Id> {
  proved require every id in ids { id < @size() }
  claim every id in result { id < @size() }

  var with_new_reach = List<Id>()
  for id in ids { with_new_reach.append(@touch(id)) }

  with_new_reach
}

// Takes up any terms that didn't go down to it. Its bus has to have caught up first.
fn Sharing.catch_up(edit self, id: Id) {
  proved require id < @size()

  @nodes[id].rounds.touched_in = @round
  if @nodes[id].children.is_empty() { return }
  bus = @nodes[id].bus else return
  @nodes[bus].rounds.touches.set(@nodes[id].slot, @round)

  // If its own offers have changed, the next review has to see what that does to its terms.
  if @nodes[id].rounds.based_on != @nodes[bus].rounds.changed_in and not @changed.has(id) {
    _ = @renew_terms(id)
  }
}

// Returns the terms that the bus had, if they've changed.
fn Sharing.renew_terms(edit self, id: Id) -> Terms? {
  proved require id < @size()

  if @nodes[id].bus is some(bus) { @nodes[id].rounds.based_on = @nodes[bus].rounds.changed_in }
  terms = terms_under(@terms_for(id), @nodes[id].offers)
  if terms == @nodes[id].terms { return none }
  @nodes[id].rounds.changed_in = @round
  replace(edit @nodes[id].terms, terms)
}

fn Sharing.pass_terms_down(edit self, id: Id) {
  proved require id < @size()

  edit node = @nodes[id]
  if node.rounds.touches.largest() <= before_any_round { return }

  // On a chain, remembering them would cost more than it saves.
  var since: Round = 0
  if node.children.size > 1 {
    if node.rounds.passed_down_in.size > most_remembered { node.rounds.passed_down_in.clear() }
    since = replace(edit node.rounds.passed_down_in.get_or_insert(node.terms, 0), @round)
  }

  for slot in node.rounds.touches.slots_at_least(since) {
    child = node.children[slot]
    @unsettled.add(child)
  }
}
