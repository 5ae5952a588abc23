import calls { Seen }
import server/scenarios { checkpoint, last_as_reply, wait }
import ../share/samples { morning }
import ./decisions
import ./helpers { complain, joined, set_fares, settle }
import ./main { play }
import ./review

test "a rider is mailed one link when their complaint is granted or declined" with scenarios {
  play(() => {
    (clerk, id) = (set_fares(), complain(joined("ana"), morning()))
    since = checkpoint()
    if each(true, false) {
      _ = settle(clerk, id)
    } else {
      clerk.send(Server.decisions.decline(Seen.of(clerk.send(Server.review.one(id)).case), "No."))
    }

    wait(1m)
    mails = since.outgoing_calls("MAIL ana@example.com")
    expect mails.size == 1 and last_as_reply(mails).contains("https://app.example/complaints/{id}")

    // It names no card, trip or amount.
    expect last_as_reply(mails).body.lines().map(line => Text(line.trim())).join(" ").trim()
      == "The desk has decided complaint {id}. Read the answer here:  https://app.example/complaints/{id}"
  })
}
