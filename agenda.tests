type Few = Int where 0 <= it < 12
type Change = add(Few, time: u8) | remove(Few)

test "an Agenda agrees with a plain list" (changes: List<Change>) {
  var agenda = Agenda<Int>.new(), plain = List<(Int, Int)>()
  for change in changes {
    match change {
      :add(item, time) => {
        agenda.add(item, time)
        if not plain.any(it => it.0 == item) { plain.push((item, time)) }
      }
      :remove(item) => {
        agenda.remove(item)
        plain.retain(it => it.0 != item)
      }
    }

    expect agenda.times.size == plain.size
    expect agenda.earliest() == (plain.map(it => it.1).min() else infinity)
    if not plain.is_empty() { expect plain.has((agenda.first(), agenda.earliest())) }
  }
}

test "an Agenda shrinks as it's emptied" {
  var agenda = Agenda<Int>.new()
  for item in 0..1000 { agenda.add(item, item * 7 % 1000) }
  for time in 0..1000 {
    expect agenda.earliest() == time
    agenda.remove(agenda.first())
    expect agenda.row.size < 4 * (agenda.times.size + 1)
  }
}
