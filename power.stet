// A power manager for a simulated tree of buses and devices.

pub module

must not panic
must terminate

import ./board
import ./manager
import ./meter
import ./reservations

pub type Picojoules = meter.Picojoules

pub type BadDevice = board.BadDevice
pub type Board = board.Board
pub type Device = board.Device
pub type DeviceId = board.DeviceId
pub type SleepState = board.SleepState
pub type Span = board.Span

pub type Action<Request: Owned> = manager.Action<Request>
pub type Event<Request: Owned> = manager.Event<Request>
pub type Manager<Request: Owned> = manager.Manager<Request>

pub type BadReservation = manager.BadReservation
pub type Reservation = reservations.Reservation

pub type Report = meter.Report
pub type Usage = meter.Usage
