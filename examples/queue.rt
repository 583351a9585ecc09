var clock
var waiting
var queue[64]

proc arrive(gap, job) {
  clock += gap
  if waiting < 64 {
    queue[waiting] = job
    waiting += 1
  }
}

sample rush {
  for i in 0..100 { arrive(3, i) }
}
