import calls { Edit, ExportCall }
import server/scenarios { kill, start }
import ../share/house_rules { Setup }
import ./house { room_for, scrutiny_number }
import ./infirmary { with_two_named }
import ./jarrow { with_rules_frozen }
import ./main { play }
import ./preparing
import ./presiding { Progress }
import ./voting

pub fn away(name: Str) -> ExportCall<()> { Server.absences.mark_away(1, name) }

pub fn back(name: Str) -> ExportCall<()> { Server.absences.mark_back(1, name) }

test "only a secretary marks an elector, and the mark lasts as long as the election"
    with scenarios {
  play(() => {
    abbey = with_rules_frozen()
    expect abbey.cuthbert.send(away("Egbert")) fails e and e.kind is :forbidden
    abbey.felix.send(away("Egbert"))
    expect abbey.egbert.send(back("Egbert")) fails e and e.kind is :forbidden
    expect abbey.felix.send(away("Egbert")) fails e
      and e.message == "Egbert is already marked away."
    expect abbey.felix.send(back("Bede")) fails e and e.message == "Bede isn't marked away."
    expect abbey.felix.send(away("Gregory")) fails e and e.message.contains("Only an elector")

    kill()
    start([])
    expect room_for(abbey.aelred).away == ["Egbert"]

    progress = calls.Seen.of(Progress { election: 1, results: 0 })
    abbey.felix.send(Server.presiding.dissolve(progress, "The notice was late."))
    expect abbey.felix.send(back("Egbert")) fails e and e.message == "That election has ended."
    expect abbey.room().away.is_empty()

    copied = abbey.felix.send(Server.preparing.setup())
    next = Setup { ..copied, tellers: [abbey.id_of("Cuthbert"), abbey.id_of("Dunstan")] }
    _ = abbey.felix.send(Server.preparing.save(Edit.of(copied, next)))
    abbey.freeze()
    expect abbey.room().id == 2 and abbey.room().away.is_empty()
  })
}

test "the minutes give each marking, with who made it" with scenarios {
  play(() => {
    abbey = with_rules_frozen()
    for name in ["Egbert", "Felix", "Aelred"] { abbey.felix.send(away(name)) }
    abbey.admin.send(back("Felix"))
    expect abbey.room().away == ["Aelred", "Egbert"]
    expect abbey.minutes()[1..] == [
      "Felix marked Egbert away.",
      "Felix marked Felix away.",
      "Felix marked Aelred away.",
      "The secretary marked Felix back.",
    ]
  })
}

test "a ballot ends its voter's mark and no other, and one that's refused ends none"
    with scenarios {
  play(() => {
    abbey = with_two_named()
    for name in ["Aelred", "Bede", "Cuthbert", "Egbert"] { abbey.felix.send(away(name)) }
    expect abbey.vote([abbey.bede], "Bede") fails e and e.message.contains("for yourself")
    expect room_for(abbey.bede).away.size == 4

    abbey.vote([abbey.bede], "Cuthbert")
    expect room_for(abbey.bede).away.sorted() == ["Aelred", "Cuthbert", "Egbert"]
    abbey.cuthbert.send(abbey.marked(abbey.send_out(), "Bede"))
    expect room_for(abbey.bede).away.sorted() == ["Cuthbert", "Egbert"]

    // A mark that comes after his ballot outlasts the others' ballots.
    abbey.felix.send(away("Aelred"))
    abbey.vote([abbey.cuthbert], "Bede")
    expect room_for(abbey.bede).away.sorted() == ["Aelred", "Egbert"]
  })
}
