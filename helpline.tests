import ./flow { Answer }
import ./plan { Phrase }
import ./sample { health }

fn describe_sound(sound: Sound) -> Text {
  match sound {
    :speech(recording) if recording.phrase is :language_option => recording.language.name
    :speech(recording) => "{recording.language.name}.{recording.phrase}"
    else => "{sound}"
  }
}

fn describe(instructions: [Instruction]) -> Text {
  lines = instructions.map(instruction => match instruction {
    :play(prompt) => prompt.sounds.map(describe_sound).join(" ")
    :stop(_) => "stop"
  })

  lines.join("; ")
}

fn Call.report(edit self, event: Event) -> Text { describe(@handle(event)) }
fn Call.finish(edit self) -> Text { @report(:finished(@turn)) }

// Presses the keys, and describes the answer to the last.
fn Call.dial(edit self, keys: Str) -> Text {
  var last = ""
  for key in keys.bytes { last = @report(:key(key)) }
  last
}

fn answered(missing_in_zulu: [Phrase] = []) -> Call {
  var call = Call.new(sample.plan(missing_in_zulu))
  _ = call.handle(:answered)
  call
}

const all_languages = "zulu xhosa afrikaans english sepedi tswana sotho tsonga swati venda ndebele"

test "a caller chooses a language, answers the menus and holds" {
  var call = Call.new(sample.plan())
  expect call.report(:answered) == "greeting {all_languages}"
  expect call.finish() == ""
  expect call.dial("2") == "xhosa.question(0)"
  expect call.finish() == ""
  expect call.dial("2") == "xhosa.please_hold music"
  expect call.finish() == "xhosa.please_hold music"
  expect call.flow.queue == health
}

test "a key cuts off the prompt that's playing" {
  var call = answered()
  expect call.handle(:key('4')) is [:stop(1), :play(Prompt { turn: 2, .. })]
}

test "the last three languages take 9 first, and a second 9 does no harm" {
  var call = answered()
  expect call.dial(each("9", "99")) == "stop; swati venda ndebele"
  expect call.dial("2") == "stop; venda.question(0)"
}

test "# repeats the menu" {
  var call = answered()
  expect call.dial("9#") == "stop; greeting {all_languages}"
  expect call.dial("11#") == "stop; zulu.question(1)"
}

test "going back to a menu withdraws the answers from there on" {
  var call = answered()
  expect call.dial("119") == "stop; zulu.question(0)"
  _ = call.dial("2")
  expect call.flow.answers == [Answer { menu: 0, key: '2' }]
}

test "a late or repeated report changes nothing" {
  var call = answered()
  _ = call.dial("12")
  expect call.report(:finished(call.turn - 1)) == ""
  expect call.report(:answered) == ""
  expect call.is_playing
}
