import test_tabs { wait }
import ./playing { energy, hold, start_on_first_ledge }

type QuietSpeaker {}

QuietSpeaker is Speaker {
  fn sound(self, _from: F64, _to: F64, _seconds: F64, _delay: F64) {}
}

test "growing and eating make tones, except while the game is muted"
    with test_tabs, Speaker = QuietSpeaker {} {
  set_time_limit(120s)
  tab = start_on_first_ledge()
  expect Speaker.sound.calls.is_empty()
  hold(tab, ["shift", "space"], 7s)
  for strain in [Strain.seafoam, :brimstone] {
    expect Speaker.sound.calls.any(call => call.args.from == note_of(strain))
  }

  (heard, before) = (Speaker.sound.calls.size, energy(tab))
  tab.press("m")
  tab.press("e")
  wait(500ms)
  expect energy(tab) > before and Speaker.sound.calls.size == heard

  tab.press("m")
  tab.press("e")
  expect Speaker.sound.calls.size > heard
}
