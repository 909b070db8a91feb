# Reads what the server printed for random_day.awk, and checks how it shared the agents.

function fail(why) {
  print FILENAME ":" FNR ": " why
  exit 1
}

# The server has finished with the last command.
$1 == ">" {
  for (line in waiting) for (agent in free) fail("line " line " waits while agent " agent " is free")
}

$2 == "call" { delete asked_at[$3] }
$2 == "keys" && !($3 in asked_at) { asked_at[$3] = FNR }
$2 == "free" { free[$3] = 1 }
$2 == "hangup" { delete waiting[$3] }
$NF == "music" { waiting[$2 + 0] = has_waited = 1 }

$3 == "transfer" {
  delete waiting[$2 + 0]
  delete free[$6 + 0]
  for (line in waiting) if (asked_at[line] < asked_at[$2 + 0]) fail("line " line " was overtaken")
}

END { if (!has_waited) fail("nobody was seen to wait, so nothing was checked") }
