// Laws about whole runs. Each makes the public calls as a user would, so the claims in the other
// files are only steps toward it. Importers can't see this file.

import ./board { Board, DeviceId, Span }
import ./manager { Manager }

pub type Call =
  | submit(DeviceId, service_time: Span)
  | set_wake_limit(DeviceId, Span?)
  | next(wait: Span)

// A request that hasn't started, with the microsecond by which its limit says it must have power.
data Owed { number: Int, service_time: Span, powered_by: i128 }

// Makes any calls on any board, and watches one device. Its requests start once each, in order, and
// by the time that the limit has passed and the one before has finished. When a limit is replaced,
// it's allowed for until it has passed once more, or a request has started.
pub fn starts_requests_in_time(board: Board, watched: DeviceId, calls: [Call]) -> Bool {
  require Int(watched) < board.devices.size

  claim never panics
  claim result

  id = Int(watched)
  var manager = Manager<Int>.new(board), owed = List<Owed>(), busy_until: i128 = 0
  var limit = micros(board.devices[id].wake_limit), old_limits_end: i128 = 0
  for number, call in calls {
    invariant manager.limit(id) <= limit
    invariant manager.wait_for_power(id) <= max(limit, old_limits_end - manager.now.micros())
    invariant if manager.is_busy(id) { manager.free_at(id) <= busy_until }
    invariant manager.held(id).size == owed.size
    invariant every place, it in owed {
      manager.held(id)[place].request == it.number
        and manager.held(id)[place].service_time == it.service_time
        and manager.free_at(id) <= max(it.powered_by, busy_until)
    }

    now = manager.now
    match call {
      :submit(device, _) | :set_wake_limit(device, _) if Int(device) >= board.devices.size => {}
      :submit(device, service_time) => {
        manager.submit(device, number, service_time)
        if device == watched {
          powered_by = max(i128(now.micros()) + limit, old_limits_end)
          owed.push(Owed { number, service_time, powered_by })
        }
      }
      :set_wake_limit(device, new_limit) => {
        manager.set_wake_limit(device, new_limit)
        if device == watched {
          old_limits_end = max(old_limits_end, i128(now.micros()) + limit)
          limit = micros(new_limit)
        }
      }
      :next(wait) => match manager.next(now + wait) {
        some(event) => if event.device == watched and event.action is :start(request) {
          if owed.is_empty() { return false }
          oldest = owed.remove(0)
          if request != oldest.number { return false }
          if event.at.micros() > max(oldest.powered_by, busy_until) { return false }
          busy_until = event.at.micros() + oldest.service_time.micros()
          old_limits_end = 0
        }
        none => if owed.first() is some(oldest) {
          if (now + wait).micros() >= max(oldest.powered_by, busy_until) { return false }
        }
      }
    }
  }

  true
}

fn micros(limit: Span?) -> Int { limit?.micros() else Int.max_value() }

// The loop that every user writes comes to an end, in any state that the manager can be in. So with
// the law above, the clock does reach the time by which a request has started.
pub fn run_until(edit manager: Manager<Int>, until: Span) {
  require until >= manager.now

  claim never panics
  claim terminates
  claim manager.now == until

  loop {
    decreases (manager.held_count(), manager.reviews_left(), manager.unrest())

    if manager.next(until) is none { return }
  }
}
