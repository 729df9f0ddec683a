import server/scenarios { set_peer, wait }
import ./cast { with_two_queries }
import ./main { play }
import ./scenes { reply, restart }

with scenarios

test "a mail that's refused for an hour goes on the next day, even after a restart" {
  play(() => {
    forum = with_two_queries()
    set_peer("smtp", :status(552))
    reply(forum.bo, 1, "Try Wye.")
    wait(1h)
    set_peer("smtp", :ok)
    wait(7h)
    if each(false, true) { restart() }
    for time in [17h, 48h] {
      wait(time)
      expect forum.mailed_replies("ann") == ["Try Wye."]
    }
  })
}

test "a mail that's refused is tried again once a day for a week, and then dropped" {
  play(() => {
    (forum, code, days) = (with_two_queries(), each(552, 554), each(5, 7, 9))
    set_peer("smtp", :status(code))
    reply(forum.bo, 1, "Try Wye.")
    for day in 1..=days {
      wait(23h, jumps: 10)
      offers = forum.opened.log_lines().count(it => it.contains("({code} at recipients)"))
      expect offers == min(day, 8)
      restart()
      if day == days { set_peer("smtp", :ok) }
      wait(1h, jumps: 10)
    }

    wait(1h)
    expect forum.mailed_replies("ann") == if days <= 7 { ["Try Wye."] } else { [] }
    wait(72h)
    expect forum.mailed_replies("ann").size == if days <= 7 { 1 } else { 0 }
  })
}
