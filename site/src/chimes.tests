// Which tones are asked for, and muting them.
import test_tabs { wait }
import ./playing { counts, energy, hold, start_climbing, start_dancing, start_on_first_ledge }

type QuietSpeaker {}

QuietSpeaker is Speaker {
  fn sound(self, _from: F64, _to: F64, _seconds: F64, _delay: F64) {}
}

test "growing and eating make tones, except while the game is muted"
    with test_tabs, Speaker = QuietSpeaker {} {
  set_time_limit(120s)
  tab = start_on_first_ledge()
  expect Speaker.sound.calls.is_empty()
  hold(tab, ["shift", "space"], 7s)
  for strain in [Strain.seafoam, :brimstone] {
    expect Speaker.sound.calls.any(call => call.args.from == note_of(strain))
  }

  (heard, before) = (Speaker.sound.calls.size, energy(tab))
  tab.press("m")
  tab.press("e")
  wait(500ms)
  expect energy(tab) > before and Speaker.sound.calls.size == heard

  tab.press("m")
  tab.press("e")
  expect Speaker.sound.calls.size > heard
}

test "the crab's own meal sounds like any other, with no burning, in slow frames or quick ones"
    with test_tabs, Speaker = QuietSpeaker {} {
  set_time_limit(4m)
  tab = start_dancing()
  wait(22s)
  heard = Speaker.sound.calls.size
  tab.set_frame_rate(each(4, 40))
  wait(1s)
  expect (energy(tab), counts(tab)) == (8.0, "42! 12! 0 0 0 0")

  // A portion that grows holds its note, one that burns slides down, and a bite slides up.
  tones = Speaker.sound.calls[heard..].map(call => (call.args.from, call.args.to, call.args.delay))
  expect tones.size == 5 and tones.has((note_of(:seafoam), note_of(:seafoam), 0.0))
  expect tones.filter(((from, to, _)) => to == 2.0 * from).map(tone => tone.2)
    == [0.0, 0.08, 0.16, 0.24]
}

test "the sound can be muted, and stays so after a reload" with test_tabs {
  tab = start_climbing()
  tab.press("m")
  tab.reload()
  tab.click("Start climbing")
  tab.click("Unmute")
  expect tab.is_visible("Mute")
}
