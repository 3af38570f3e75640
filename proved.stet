// Laws about whole runs. Each makes the public calls as a user would, so the claims in the other
// files are only steps toward it. Importers can't see this file.

import ./board { Board, DeviceId, Span }
import ./manager { Manager }
import ./reservations { Reservation }

pub type Call =
  | submit(DeviceId, service_time: Span)
  | set_wake_limit(DeviceId, Span?)
  | reserve(DeviceId, wait: Span, end: Span?)
  | release(Reservation)
  | done_with(DeviceId)
  | next(wait: Span)

// A request that hasn't started, with the microsecond by which its limit says it must have power.
data Owed { number: Int, service_time: Span, powered_by: i128 }

// Makes any calls on any board, and watches one device. Its requests start once each, in order, and
// by the time that the limit has passed and the one before has finished. When a limit is replaced,
// it's allowed for until it has passed once more, or a request has started.
pub fn starts_requests_in_time(board: Board, watched: DeviceId, calls: [Call]) -> Bool {
  require Int(watched) < board.devices.size

  claim never panics
  claim result

  id = Int(watched)
  var manager = Manager<Int>.new(board), owed = List<Owed>(), busy_until: i128 = 0
  var limit = micros(board.devices[id].wake_limit), old_limits_end: i128 = 0
  for number, call in calls {
    invariant manager.limit(id) <= limit
    invariant manager.wait_for_power(id) <= max(limit, old_limits_end - manager.now.micros())
    invariant if manager.is_busy(id) { manager.free_at(id) <= busy_until }
    invariant manager.held(id).size == owed.size
    invariant every place, it in owed {
      manager.held(id)[place].request == it.number
        and manager.held(id)[place].service_time == it.service_time
        and manager.free_at(id) <= max(it.powered_by, busy_until)
    }

    now = manager.now
    match call {
      :submit(device, _) | :set_wake_limit(device, _) | :done_with(device)
        if Int(device) >= board.devices.size => {}
      :submit(device, service_time) => {
        manager.submit(device, number, service_time)
        if device == watched {
          powered_by = max(i128(now.micros()) + limit, old_limits_end)
          owed.push(Owed { number, service_time, powered_by })
        }
      }
      :set_wake_limit(device, new_limit) => {
        manager.set_wake_limit(device, new_limit)
        if device == watched {
          old_limits_end = max(old_limits_end, i128(now.micros()) + limit)
          limit = micros(new_limit)
        }
      }
      :done_with(device) => manager.done_with(device)
      :reserve(_, _, _) | :release(_) => _ = reserve_or_release(edit manager, call)
      :next(wait) => match manager.next(now + wait) {
        some(event) => if event.device == watched and event.action is :start(request) {
          if owed.is_empty() { return false }
          oldest = owed.remove(0)
          if request != oldest.number { return false }
          if event.at.micros() > max(oldest.powered_by, busy_until) { return false }
          busy_until = event.at.micros() + oldest.service_time.micros()
          old_limits_end = 0
        }
        none => if owed.first() is some(oldest) {
          if (now + wait).micros() >= max(oldest.powered_by, busy_until) { return false }
        }
      }
    }
  }

  true
}

// Makes any calls on any board, and watches the reservation that one of them makes. From its ready
// time until it ends or is released, the events leave `top` on, which is its device or any bus
// above.
pub fn keeps_reserved_devices_on(board: Board, calls: [Call], watched: Int, top: Int) -> Bool {
  require 0 <= top < board.devices.size
  proved require if calls.get(watched) is some(:reserve(device, _, _)) {
    board.is_at_or_above(top, Int(device))
  }

  claim never panics
  claim result

  var manager = Manager<Int>.new(board), kept: Reservation? = none, is_on = true
  for number, call in calls {
    invariant is_on == manager.is_on(top)
    invariant if kept is some(it) {
      board.is_at_or_above(top, Int(it.device))
        and (manager.is_outstanding(it) or it.has_ended_by(manager.now))
    }

    match call {
      :submit(device, _) | :set_wake_limit(device, _) | :done_with(device)
        if Int(device) >= board.devices.size => {}
      :submit(device, service_time) => manager.submit(device, number, service_time)
      :set_wake_limit(device, limit) => manager.set_wake_limit(device, limit)
      :done_with(device) => manager.done_with(device)
      :reserve(_, _, _) | :release(_) => {
        made = reserve_or_release(edit manager, call)
        if number == watched { kept = made }
        if call is :release(it) and kept == it { kept = none }
      }
      :next(wait) => {
        event = manager.next(manager.now + wait)
        if event is some(it) and Int(it.device) == top {
          is_on = it.action is :end_wake | :start(_) | :finish
        }

        reservation = kept else continue
        now = manager.now
        has_begun = reservation.ready_at < now or (reservation.ready_at == now and event is none)
        has_ended = reservation.end is some(end) and end <= now
        if has_begun and not has_ended and not is_on { return false }
      }
    }
  }

  true
}

// Returns the reservation, if one was made.
inline fn reserve_or_release(edit manager: Manager<Int>, call: Call) -> Reservation? {
  size = manager.board.devices.size
  if call is :reserve(device, wait, end) and Int(device) < size {
    return manager.reserve(device, manager.now + wait, end) catch _ { return none }
  }

  if call is :release(it) and Int(it.device) < size { manager.release(it) }
  none
}

fn micros(limit: Span?) -> Int { limit?.micros() else Int.max_value() }

// The loop that every user writes comes to an end, in any state that the manager can be in. So with
// the law above, the clock does reach the time by which a request has started.
pub fn run_until(edit manager: Manager<Int>, until: Span) {
  require until >= manager.now

  claim never panics
  claim terminates
  claim manager.now == until

  loop {
    decreases (manager.held_count(), manager.steps_left(), manager.reviews_left(), manager.unrest())

    if manager.next(until) is none { return }
  }
}
