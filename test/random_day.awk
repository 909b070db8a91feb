# Writes commands for the server. Four lines' callers ask for a person before choosing a language, so
# that any of the three agents suits any of them.
BEGIN {
  srand(1)
  for (step = 0; step < 20000; step++) {
    line = int(rand() * 4)
    action = int(rand() * 10)
    if (!is_open[line]) {
      print "call", line
      is_open[line] = 1
    } else if (action < 4) {
      print "keys", line, 0
    } else if (action < 7) {
      print "failed", line
    } else if (action < 9) {
      print "free", int(rand() * 3), "general zulu"
    } else {
      print "hangup", line
      is_open[line] = 0
    }
  }
}
