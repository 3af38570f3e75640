// The reservations that are outstanding, and when each device's next begins or ends. It knows
// nothing of power. Times are in microseconds.

import ./agenda { Agenda }
import ./board { DeviceId, Id, Span }
import ./clock { infinity }
import ./min_tree { MinTree }

// The handle of a reservation. It only means something to the manager that gave it out.
pub type Reservation {
  pub readonly device: DeviceId,
  // The device and every bus above it are on from this time.
  pub readonly ready_at: Span,
  pub readonly end: Span?,
  // This tells apart reservations that are otherwise alike.
  serial: u64,
}

pub Reservation is Equal

// Whether any of a device's reservations has begun. It's `lasting` once the device has been
// reserved with no end for longer than a brief time.
pub type Status = free | reserved | lasting

// One device's reservations.
type Book {
  by_ready: Agenda<Reservation> = Agenda.new(),
  by_end: Agenda<Reservation> = Agenda.new(),
  endless_by_ready: Agenda<Reservation> = Agenda.new(),
  brief_time: Int = 0,  // As it was when the latest was made.
  status: Status = :free,
  // When it last ceased to be free, and how long it had been reserved for before that.
  reserved_since: Span = 0s,
  earlier_time: Duration = 0s,
}
  claim every it: Reservation {
    if @by_ready.times.get(it) is some(time) { time == it.ready_at.micros() }
  }
  claim every it: Reservation {
    if @by_end.times.get(it) is some(time) { time == it.end?.micros() }
  }

pub type Reservations {
  books: List<Book>,
  timers: MinTree,
  serial: u64 = 0,
  pub readonly has_had_any: Bool = false,
}
  claim @timers.size == @books.size
  claim every id, book in @books { @timers.get(id) == book.next_due() }
  claim every method { @size() == (old self).size() }

pub fn Reservations.new(device_count: Size) -> Reservations {
  claim result.size() == device_count
  claim every id in 0..device_count { result.first_ready(id) == infinity }

  Reservations {
    books: List.filled(device_count, Book {}),
    timers: MinTree.filled(device_count, infinity),
  }
}

pub fn Reservations.add(
  edit self,
  id: Id,
  ready_at: Span,
  end: Span?,
  brief_time: Int,
) -> Reservation {
  proved require id < @size()
  claim Int(result.device) == id and result.ready_at == ready_at and result.end == end
  claim every it: Reservation {
    @is_outstanding(it) == (it == result or (old self).is_outstanding(it))
  }

  claim @first_ready(id) >= min((old self).first_ready(id), ready_at.micros())
  claim has_changed_only(old self, self, id)

  reservation = Reservation { device: DeviceId(id), ready_at, end, serial: @serial }
  @serial = @serial +% 1  // It would take centuries to come round again.
  @has_had_any = true
  @books[id].add(reservation)
  @books[id].brief_time = brief_time
  @timers.set(id, @books[id].next_due())
  reservation
}

pub fn Reservations.has(self, reservation: Reservation) -> Bool {
  proved require Int(reservation.device) < @size()

  @books[Int(reservation.device)].by_ready.times.has(reservation)
}

pub fn Reservations.remove(edit self, reservation: Reservation, now: Span) {
  proved require Int(reservation.device) < @size()
  claim every it: Reservation {
    @is_outstanding(it) == (it != reservation and (old self).is_outstanding(it))
  }

  claim @first_ready(Int(reservation.device)) >= (old self).first_ready(Int(reservation.device))
  claim has_changed_only(old self, self, Int(reservation.device))

  id = Int(reservation.device)
  @books[id].remove(reservation, now)
  @timers.set(id, @books[id].next_due())
}

// The earliest ready time of the device's reservations, or infinity if it has none. It's in
// the past while one is in force.
pub fn Reservations.first_ready(self, id: Id) -> Int {
  proved require id < @size()

  @books[id].by_ready.earliest()
}

pub fn Reservations.status(self, id: Id) -> Status {
  proved require id < @size()

  @books[id].status
}

pub fn Reservations.count(self, id: Id) -> Size {
  proved require id < @size()

  @books[id].by_ready.times.size
}

pub fn Reservations.time_reserved(self, id: Id, now: Span) -> Duration {
  proved require id < @size()

  @books[id].time_reserved(now)
}

// When a reservation will next end or a status change, or infinity if neither will.
pub fn Reservations.next_due(self) -> Int { @timers.smallest() }

pub fn Reservations.due_device(self) -> Id {
  proved require @next_due() < infinity
  claim result < @size() and @due_at(result) == @next_due()

  proof min_tree.empty_row_has_no_smallest(@timers)
  @timers.first_smallest()
}

// Makes one change that's due.
pub fn Reservations.step(edit self, id: Id, now: Span) {
  proved require id < @size() and @due_at(id) <= now.micros()
  claim has_only_expired(old self, self, now) and @steps_left() < (old self).steps_left()
  claim @first_ready(id) >= (old self).first_ready(id) and has_changed_only(old self, self, id)

  @books[id].step(now)
  @timers.set(id, @books[id].next_due())
}

fn Book.add(edit self, reservation: Reservation) {
  @by_ready.add(reservation, reservation.ready_at.micros())
  match reservation.end {
    some(end) => @by_end.add(reservation, end.micros())
    none => @endless_by_ready.add(reservation, reservation.ready_at.micros())
  }
}

fn Book.remove(edit self, reservation: Reservation, now: Span) {
  @by_ready.remove(reservation)
  @by_end.remove(reservation)
  @endless_by_ready.remove(reservation)
  if @by_ready.earliest() > now.micros() {
    @earlier_time = @time_reserved(now)
    @status = :free
  } else if @status == :lasting and @endless_by_ready.earliest() > now.micros() {
    @status = :reserved
  }
}

fn Book.time_reserved(self, now: Span) -> Duration {
  if @status == :free { @earlier_time } else { @earlier_time + (now - @reserved_since) }
}

fn Book.next_due(self) -> Int {
  change = match @status {
    :free => @by_ready.earliest()
    :reserved => @endless_by_ready.earliest().saturating_add(@brief_time)
    :lasting => infinity
  }

  min(change, @by_end.earliest())
}

fn Book.step(edit self, now: Span) {
  proved require @status != :lasting or @by_end.earliest() <= now.micros()
  claim @steps_left() < (old self).steps_left()

  if @by_end.earliest() <= now.micros() {
    @remove(@by_end.first(), now)
  } else if @status == :free {
    @status = :reserved
    @reserved_since = now
  } else {
    @status = :lasting
  }
}

// The claims are written in terms of these definitions, which are never compiled.

pub spec fn Reservations.size(self) -> Int { @books.size }

pub spec fn Reservations.due_at(self, id: Id) -> Int { @timers.get(id) }

pub spec fn Reservations.is_outstanding(self, it: Reservation) -> Bool {
  Int(it.device) < @size() and @has(it)
}

pub spec fn Reservation.has_ended_by(self, now: Span) -> Bool { @end is some(end) and end <= now }

// No reservation has gone before its end.
pub spec fn has_only_expired(before: Reservations, after: Reservations, now: Span) -> Bool {
  every it: Reservation {
    if before.is_outstanding(it) { after.is_outstanding(it) or it.has_ended_by(now) }
  }
}

pub spec fn has_changed_only(before: Reservations, after: Reservations, id: Id) -> Bool {
  before.size() == after.size() and every other in 0..after.size() {
    other == id or before.first_ready(other) == after.first_ready(other)
  }
}

// `step` can be called at most this many times before the next reservation or release.
pub spec fn Reservations.steps_left(self) -> Int {
  claim 0 <= result <= @size() * (1 << 58) by {
    sum_bounds(@books, book => book.steps_left(), 0, 1 << 58)
  }

  @books.sum(book => book.steps_left())
}

// An end can set the status back by two.
spec fn Book.steps_left(self) -> Int {
  claim 0 <= result <= 1 << 58

  3 * @by_end.times.size + Int(@status == :free) + Int(@status != :lasting)
}

pub proof fn first_ready_is_least(all: Reservations) {
  claim every it: Reservation {
    if all.is_outstanding(it) { all.first_ready(Int(it.device)) <= it.ready_at.micros() }
  } by {
    if all.is_outstanding(it) { agenda.earliest_is_least(all.books[Int(it.device)].by_ready) }
  }
}
