// Long runs of arbitrary keys never leave a score out of date.
import ./desk { Desk, backspace, batch, down, escape, left, right, shift_right, up }
import ./fixtures { line_up_second }
import ./results
import ./score

// Every part is drawn at every step, so a crowded map would make a long run slow. labels.tests has
// one.
const max_parts = 12

// Once the map has enough parts, a step that would begin a shape presses u instead.
fn Desk.keys_for(self, step: Str) -> Text {
  is_crowded = @app.study.design.zones.sum(zone => zone.parts.size) >= max_parts
  if is_crowded and "bcrp".has(step[0]) { "u" } else { step }
}

test "whatever is pressed, the scores are those of the design and the recording" (
  choices: List<u8>,
) {
  set_time_limit(120s)

  // Single keys seldom finish anything, so whole jobs are among the steps.
  jobs: List<Text> = [
    "\r",
    "\t",
    escape,
    backspace,
    up,
    down,
    left,
    right,
    "s1\r",
    "g9\r",
    "z30\r",
    "f6.5\r",
    "d10\r",
    "i2\r",
    "i1\r>>",
    "name\r",
    "toy\r",
    line_up_second(),
    "c\r{shift_right}\r{choices.size}\r",
  ]
  steps = jobs + "bcrpmlaAjsgzfdinxute[]<>,.+-0?".char_list().map(key => "{key}")
  var desk = Desk.with_zones()
  for choice in choices {
    _ = desk.press(desk.keys_for(steps[choice % steps.size]))
    study = desk.app.study
    expect study.outcome.value == score.outcome(study.design, batch()[study.current])
    if desk.app.batch_table is some(outcomes) {
      expect outcomes.value == results.outcomes(study.design, batch())
    }
  }
}
