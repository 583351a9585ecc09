// A bank with several tellers. Each customer joins the shortest line.
const tellers = 4
const room = 16  // places in each line

var clock
var seed = 2027
var arrivals[tellers * room]  // when each waiting customer came in
var joined[tellers]
var served[tellers]
var total_wait
var longest_wait
var turned_away

proc next_random() {
  seed = seed * 6364136223846793005 + 1442695040888963407
}

proc arrive() {
  next_random()
  clock += (seed >> 40) & 7

  var best = 0 in 0..tellers
  for t in 1..tellers {
    if joined[t] - served[t] < joined[best] - served[best] { best = t }
  }

  if joined[best] - served[best] < room {
    arrivals[best * room + joined[best] % room] = clock
    joined[best] += 1
  } else {
    turned_away += 1
  }
}

proc serve(teller) {
  if served[teller] < joined[teller] {
    var wait = clock - arrivals[teller * room + served[teller] % room]
    served[teller] += 1
    total_wait += wait
    if wait > longest_wait { longest_wait = wait }
  }
}

sample quiet_morning {
  for minute in 0..100 {
    arrive()
    serve(minute % tellers)
  }
}

sample lunch_rush {
  for minute in 0..1000 {
    arrive()
    if minute % 3 != 0 { serve(minute % tellers) }
  }
}
