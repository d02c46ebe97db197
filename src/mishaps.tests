import ./parser

test "crashes reach every site and the whole of the script" {
  var plan = parser.parse("writer lab\nmirror home\nevery 1s from 0s to 10s edit lab quartz hi")
  add_crashes(edit plan, 100, 1)
  added = plan.script[1..]
  expect added.size == 100 and added.all(cue => cue.at <= 10_000)
  expect added.any(cue => cue.at < 1000) and added.any(cue => cue.at > 9000)
  expect added.all(cue => cue.deed is :crash(_, length) and 1000 <= length <= 60_000)
  site = each(0, 1)
  expect added.any(cue => cue.deed is :crash(crashed, _) and crashed == site)
}
