import calls { Edit }
import test_tabs { css }
import server/scenarios { TestClient, becomes_true, kill, set_disk_fault, start, stored_rows, wait }
import ./account { joined }
import ./dismissals { dismissal }
import ./front_page { ask, researcher }
import ./main { play }
import ./replies
import ./samples { about, kent }
import ./threads

with scenarios

fn is_seen(member: TestClient, thread: Int) -> Bool {
  member.send(Server.threads.one(thread)).is_seen
}

type Way = open | reply | dismiss | mark

test "however a thread was seen, and though it didn't match, it stays seen" with test_tabs {
  play(() => {
    (ann, bo, cy) = (joined("ann"), joined("bo"), joined("cy"))
    for _ in 0..2 { ask(ann, kent("Smith"), "A miller") }
    expect is_seen(ann, 1) and not is_seen(bo, 1)
    match each(Way.open, :reply, :dismiss, :mark) {
      :open => {
        tab = bo.open_tab("/queries/1")
        wait(1s)
        tab.close()
      }
      :reply => {
        bo.send(Server.replies.add(1, "Oops"))
        bo.send(replies.removal(1, 1, "Oops"))
      }
      :dismiss => bo.send(dismissal(1, 0))
      :mark => bo.send(Server.sightings.mark([1]))
    }

    expect not is_seen(cy, 1)
    change = Edit.of(about(kent("Smith"), "A miller"), about(kent("Jones")))
    _ = ann.send(Server.threads.change(1, change))
    cy.send(Server.replies.add(1, "Try Wye."))
    kill()
    start([])
    expect is_seen(bo, 1) and not is_seen(bo, 2)
  })
}

test "a thread can't be seen before it has been asked" {
  play(() => {
    (ann, bo) = (joined("ann"), joined("bo"))
    ask(ann, kent("Smith"), "A miller")
    bo.send(Server.sightings.mark([-1, 0, 1, 1, 2]))
    ask(ann, kent("Smith"), "A baker")
    expect is_seen(bo, 1) and not is_seen(bo, 2)
  })
}

test "the forum can be read while the disk is full, and a thread is seen once there's room"
    with test_tabs {
  play(() => {
    ask(joined("ann"), kent("Smith"), "A miller")
    bo = joined("bo")
    set_disk_fault(:full)
    tab = bo.open_tab("/queries/1")
    wait(1m)
    expect tab.is_visible("I've tried the parish registers.") and not is_seen(bo, 1)
    tab.click("Queries")
    expect tab.is_visible("Everything that members have asked, with the latest activity first.")
    tab.click("A miller")
    wait(1m)
    set_disk_fault(:ok)
    expect becomes_true(2m, () => is_seen(bo, 1))
  })
}
