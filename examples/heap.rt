// A simulation's list of pending events, as a binary heap of their times.
var times[256]
var count
var clock

proc schedule(delay) {
  times[count] = clock + delay
  var at = count in 0..256
  count += 1
  while at > 0 && times[(at - 1) / 2] > times[at] {
    swap times[at], times[(at - 1) / 2]
    at = (at - 1) / 2
  }
}

proc advance() {
  clock = times[0]
  count -= 1
  swap times[0], times[count]

  var at = 0 in 0..256
  var child = 1 in 0..512
  while child < count {
    if child + 1 < count && times[child + 1] < times[child] { child += 1 }
    if times[child] < times[at] {
      swap times[at], times[child]
      at = child
      child = 2 * at + 1
    } else {
      child = count
    }
  }
}

sample hold_model {
  for i in 0..100 { schedule(i * 37 % 101) }
  for i in 0..1000 {
    advance()
    schedule(i * 53 % 97)
  }
}
