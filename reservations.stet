// The reservations that are outstanding, and when each device's next begins or ends. It knows
// nothing of power. Times are in microseconds.

import ./agenda { Agenda }
import ./board { DeviceId, Span }
import ./min_tree { MinTree }
import ./policy { Time }

const no_time = Int.max_value()

// The handle of a reservation. It only means something to the manager that gave it out.
pub type Reservation {
  pub readonly device: DeviceId,
  // The device and every bus above it are on from this time.
  pub readonly ready_at: Span,
  pub readonly end: Span?,
  // This tells apart reservations that are otherwise alike.
  serial: u64,
}

pub Reservation is Equal

// Whether any of a device's reservations has begun. It's `lasting` once the device has been
// reserved with no end for longer than a brief time.
pub type Status = free | reserved | lasting

// One device's reservations.
type Book {
  by_ready: Agenda<Reservation> = Agenda.new(),
  by_end: Agenda<Reservation> = Agenda.new(),
  endless_by_ready: Agenda<Reservation> = Agenda.new(),
  status: Status = :free,
  // When it last ceased to be free, and how long it had been reserved for before that.
  reserved_since: Span = 0s,
  earlier_time: Duration = 0s,
}

pub type Reservations {
  books: List<Book>,
  timers: MinTree,
  brief_time: Time,
  serial: u64 = 0,
  pub readonly has_had_any: Bool = false,
}
  claim @timers.size == @books.size
  claim every id, book in @books { @timers.get(id) == book.next_due(@brief_time) }
  claim every method { @size() == (old self).size() }

pub fn Reservations.new(device_count: Size, brief_time: Time) -> Reservations {
  claim result.size() == device_count

  Reservations {
    books: List.filled(device_count, Book {}),
    timers: MinTree.filled(device_count, no_time),
    brief_time,
  }
}

pub fn Reservations.add(edit self, id: Int, ready_at: Span, end: Span?) -> Reservation {
  proved require 0 <= id < @size()

  reservation = Reservation { device: DeviceId(id), ready_at, end, serial: @serial }
  @serial = @serial +% 1  // It would take centuries to come round again.
  @has_had_any = true
  @books[id].add(reservation)
  @timers.set(id, @books[id].next_due(@brief_time))
  reservation
}

pub fn Reservations.has(self, reservation: Reservation) -> Bool {
  proved require Int(reservation.device) < @size()

  @books[Int(reservation.device)].by_ready.times.has(reservation)
}

pub fn Reservations.remove(edit self, reservation: Reservation, now: Span) {
  proved require Int(reservation.device) < @size()

  id = Int(reservation.device)
  @books[id].remove(reservation, now)
  @timers.set(id, @books[id].next_due(@brief_time))
}

// The earliest ready time of the device's reservations, or the largest Int if it has none. It's in
// the past while one is in force.
pub fn Reservations.first_ready(self, id: Int) -> Int {
  proved require 0 <= id < @size()

  @books[id].by_ready.earliest()
}

pub fn Reservations.status(self, id: Int) -> Status {
  proved require 0 <= id < @size()

  @books[id].status
}

pub fn Reservations.count(self, id: Int) -> Size {
  proved require 0 <= id < @size()

  @books[id].by_ready.times.size
}

pub fn Reservations.time_reserved(self, id: Int, now: Span) -> Duration {
  proved require 0 <= id < @size()

  @books[id].time_reserved(now)
}

// When a reservation will next end or a status change, or the largest Int if neither will.
pub fn Reservations.next_due(self) -> Int { @timers.smallest() }

pub fn Reservations.due_device(self) -> Size {
  proved require @next_due() < no_time

  proof min_tree.empty_row_has_no_smallest(@timers)
  @timers.first_smallest()
}

// Makes one change that's due.
pub fn Reservations.step(edit self, id: Int, now: Span) {
  proved require 0 <= id < @size()

  @books[id].step(now)
  @timers.set(id, @books[id].next_due(@brief_time))
}

fn Book.add(edit self, reservation: Reservation) {
  @by_ready.add(reservation, reservation.ready_at.micros())
  match reservation.end {
    some(end) => @by_end.add(reservation, end.micros())
    none => @endless_by_ready.add(reservation, reservation.ready_at.micros())
  }
}

fn Book.remove(edit self, reservation: Reservation, now: Span) {
  @by_ready.remove(reservation)
  @by_end.remove(reservation)
  @endless_by_ready.remove(reservation)
  if @by_ready.earliest() > now.micros() {
    @earlier_time = @time_reserved(now)
    @status = :free
  } else if @status == :lasting and @endless_by_ready.earliest() > now.micros() {
    @status = :reserved
  }
}

fn Book.time_reserved(self, now: Span) -> Duration {
  if @status == :free { @earlier_time } else { @earlier_time + (now - @reserved_since) }
}

fn Book.next_due(self, brief_time: Time) -> Int {
  change = match @status {
    :free => @by_ready.earliest()
    :reserved => min(@endless_by_ready.earliest(), no_time - brief_time) + brief_time
    :lasting => no_time
  }

  min(change, @by_end.earliest())
}

fn Book.step(edit self, now: Span) {
  if @by_end.earliest() <= now.micros() {
    @remove(@by_end.first(), now)
  } else if @status == :free {
    @status = :reserved
    @reserved_since = now
  } else {
    @status = :lasting
  }
}

// The claims are written in terms of these definitions, which are never compiled.

pub spec fn Reservations.size(self) -> Int { @books.size }
