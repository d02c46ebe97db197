// The setups that the timelines share.
import ../main { expect_timeline }

// With these lines, news only moves when the script says so, and every age can be worked out by
// hand. No regular pull falls within a test, but a replica also pulls as it restarts. So a short
// crash forces one pull at a known time: after `at 2s crash home for 1s`, home asks at 3s, and over
// a 100ms link it hears at 3.2s what the lab had at 3.1s.
pub const scripted_pulls = """
  set jitter 0%
  set sync 24h
  """

// Like `expect_timeline`, for a mirror at home that pulls the lab's note just once, at 3s, and then
// ages. `delay` is that of their link. `lines` and `printed` are what comes after that.
pub fn expect_with_stale_home(delay: Str, lines: Str, printed: Str) {
  scenario = """
    writer lab
    mirror home
    link lab home {delay}
    {scripted_pulls}
    set save 24h
    at 1s edit lab quartz mounted
    at 2s crash home for 1s
    {lines}
    """
  expect_timeline(scenario, """
    00:01.000  lab        saves quartz: "mounted"
    00:02.000  home       crashes for 1s
    00:03.000  home       restarts from its last save
    {printed}
    """)
}
